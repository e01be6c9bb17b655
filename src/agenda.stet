// One meeting's proposals, and what has become of each. Nothing here uses a port.
import ./clauses { Change, ClauseNumber }

// Proposals are numbered from 1, in the order that they were submitted to their meeting.
pub type Number = Int where it >= 1

pub data Proposal {
  title: Text,
  mover: Int,  // an account's id
  // What it amends, from the motion down to its own parent. A motion has none.
  ancestors: List<Number>,
  // Its changes to the text that its parent would leave. A motion adds clauses to an empty text.
  changes: Map<ClauseNumber, Change>,
  depends_on: List<Number> = [],
}

pub fn Proposal.parent(self) -> Number? { @ancestors.last() }

// How a proposal was settled. A step is one vote or withdrawal, with all that fell by it. Steps are
// numbered from 1.
pub data Fate { step: Int, outcome: Outcome }
pub type Outcome = carried | rejected | withdrawn | fell(Cause)

// `because` is the proposal whose fate brought this one down.
pub data Cause { because: Number, link: Link }

pub type Link =
  | amends              // `because` is above it.
  | depends_on(Number)  // `because` is what it depends on, or is above that.

pub type Refusal = settled(Number) | not_ready(Number) | would_fall(Cause)

// A proposal is open for as long as it has no fate.
pub type Agenda {
  pub readonly proposals: List<Proposal> = [],
  pub readonly fates: List<Fate?> = [],
  pub readonly steps: Size = 0,
}
  claim @fates.size == @proposals.size
  claim every at, proposal in @proposals { refers_back(proposal, at) }
  claim every fate in @fates {
    if fate is some(it) { it.step <= @steps }
  }

  // An amendment is always settled before the proposal that it amends.
  claim every at, proposal in @proposals {
    every above in proposal.ancestors { is_settled_first(@fates[at], @fates[above - 1]) }
  }

  // A proposal only falls by a real link to one that was settled in the same step.
  claim every at in 0..@fates.size { is_justified(@proposals, @fates, at) }

  // Nothing stays open once something that it depends on is lost.
  claim every at, proposal in @proposals {
    every needed in proposal.depends_on {
      @fates[at] is not none or lost_by(@proposals, @fates, needed) is none
    }
  }

  // What's carried has all that it depends on, provided that the proposals above it are carried.
  claim every at, proposal in @proposals {
    if is_carried(@fates[at]) { has_dependencies(@proposals, @fates, at + 1) }
  }

fn refers_back(proposal: Proposal, count: Int) -> Bool {
  proposal.ancestors.all(number => number <= count)
    and proposal.depends_on.all(number => number <= count)
}

// A vote comes strictly after its amendments are settled. What's withdrawn or falls takes its open
// amendments with it, in the same step.
fn is_settled_first(amendment: Fate?, amended: Fate?) -> Bool {
  later = amended else return true
  first = amendment else return false
  if later.outcome is :carried | :rejected {
    first.step < later.step
  } else {
    first.step <= later.step
  }
}

fn is_justified(proposals: [Proposal], fates: [Fate?], at: Size) -> Bool {
  fate = fates[at] else return true
  :fell(cause) = fate.outcome else return true
  if cause.because > fates.size { return false }
  earlier = fates[cause.because - 1] else return false
  earlier.step == fate.step and match cause.link {
    :amends =>
      proposals[at].ancestors.has(cause.because) and earlier.outcome is :withdrawn | :fell(_)
    :depends_on(needed) => proposals[at].depends_on.has(needed)
      and is_within(proposals, needed, cause.because)
      and earlier.outcome is not :carried
  }
}

// ## Looking things up

pub fn Agenda.has(self, number: Number) -> Bool { number <= @proposals.size }
pub fn Agenda.proposal(self, number: Number) -> read Proposal { @proposals[number - 1] }
pub fn Agenda.fate(self, number: Number) -> Fate? { @fates[number - 1] }
pub fn Agenda.is_open(self, number: Number) -> Bool { @fate(number) is none }

pub fn Agenda.motion_of(self, number: Number) -> Number {
  @proposal(number).ancestors.first() else number
}

// Whether it was carried at every level, supposing that those in `assumed` are.
pub fn Agenda.would_take_effect(self, number: Number, assumed: [Number] = []) -> Bool {
  is_secured(@proposals, @fates, number, assumed)
}

fn is_secured(proposals: [Proposal], fates: [Fate?], number: Number, assumed: [Number]) -> Bool {
  (is_carried(fates[number - 1]) or assumed.has(number))
    and proposals[number - 1].ancestors.all(
      above => is_carried(fates[above - 1]) or assumed.has(above)
    )
}

fn is_carried(fate: Fate?) -> Bool { fate is some(it) and it.outcome is :carried }
fn is_defeated(fate: Fate?) -> Bool { fate is some(it) and it.outcome is not :carried }

// Whether `inner` is `outer`, or amends it at any depth.
fn is_within(proposals: [Proposal], inner: Number, outer: Number) -> Bool {
  inner == outer or proposals[inner - 1].ancestors.has(outer)
}

// Returns the proposal whose defeat keeps this one from ever taking effect: itself, or one above
// it.
fn lost_by(proposals: [Proposal], fates: [Fate?], number: Number) -> Number? {
  if is_defeated(fates[number - 1]) { return number }
  proposals[number - 1].ancestors.last_where(above => is_defeated(fates[above - 1]))
}

fn has_dependencies(proposals: [Proposal], fates: [Fate?], number: Number) -> Bool {
  proposal = proposals[number - 1]
  proposal.depends_on.all(needed => is_secured(proposals, fates, needed, proposal.ancestors))
}

// Returns the proposal, then the one that it fell because of, and so on.
pub fn Agenda.chain(self, number: Number) -> List<Number> {
  require @has(number)

  // The chain always ends, at the vote or the withdrawal of the step that settled this proposal.
  claim terminates
  claim result.first() == number
  claim if @fate(number) is some(own) {
    result.last() is some(origin)
      and @has(origin)
      and @fate(origin) is some(root)
      and root.step == own.step
      and root.outcome is not :fell(_)
  }

  var chain: List<Number> = [number], last = number
  while @fate(last) is some(fate) and fate.outcome is :fell(cause) {
    decreases last

    last = cause.because
    chain.push(last)
  }

  chain
}

// ## Changing it

pub fn Agenda.new() -> Agenda { Agenda {} }

// Returns the new proposal's number.
pub fn Agenda.add(edit self, take proposal: Proposal) -> Number {
  require refers_back(proposal, @proposals.size)
  claim if fails { identical(self, old self) }

  if proposal.ancestors.last_where(above => not @is_open(above)) is some(above) {
    fail Refusal.settled(above)
  }

  if lost_dependency(@proposals, @fates, proposal) is some(cause) { fail Refusal.would_fall(cause) }

  @proposals.push(proposal)
  @fates.push(none)
  @proposals.size
}

pub fn Agenda.is_ready_for_vote(self, number: Number) -> Bool {
  has_dependencies(@proposals, @fates, number)
    and every at, other in @proposals { @fates[at] is not none or not other.ancestors.has(number) }
}

pub fn Agenda.vote(edit self, number: Number, carries: Bool) {
  require @has(number)
  claim if fails { identical(self, old self) }

  if not @is_open(number) { fail Refusal.settled(number) }
  if not @is_ready_for_vote(number) { fail Refusal.not_ready(number) }
  @settle(number, if carries { :carried } else { :rejected })
}

pub fn Agenda.withdraw(edit self, number: Number) {
  require @has(number)
  claim if fails { identical(self, old self) }

  if not @is_open(number) { fail Refusal.settled(number) }
  @settle(number, :withdrawn)
}

fn Agenda.settle(edit self, number: Number, outcome: Outcome) {
  proved require @has(number) and @is_open(number) and outcome is not :fell(_)
  proved require outcome is :withdrawn or @is_ready_for_vote(number)

  step = @steps + 1
  var fates = copy @fates
  fates[number - 1] = Fate { step, outcome }

  // One pass is enough, since a fall only spreads to proposals that were submitted later.
  for at in 0..fates.size {
    if fates[at] is none and cause_to_fall(@proposals, fates, at) is some(cause) {
      fates[at] = Fate { step, outcome: :fell(cause) }
    }
  }

  @fates = fates
  @steps = step
}

fn cause_to_fall(proposals: [Proposal], fates: [Fate?], at: Size) -> Cause? {
  proposal = proposals[at]
  lost_parent(fates, proposal) else lost_dependency(proposals, fates, proposal)
}

fn lost_parent(fates: [Fate?], proposal: Proposal) -> Cause? {
  above = try proposal.ancestors.last_where(above => fates[above - 1] is not none)
  Cause { because: above, link: :amends }
}

fn lost_dependency(proposals: [Proposal], fates: [Fate?], proposal: Proposal) -> Cause? {
  for needed in proposal.depends_on {
    if lost_by(proposals, fates, needed) is some(because) {
      return Cause { because, link: :depends_on(needed) }
    }
  }

  none
}
