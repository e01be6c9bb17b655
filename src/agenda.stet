// One meeting's proposals, and what has become of each. Nothing here uses a port.
import ./clauses { Change, ClauseNumber }

// Proposals are numbered from 1, in the order that they were submitted to their meeting.
pub type Number = Int where it >= 1

pub data Proposal {
  title: Text,
  mover: Int,  // an account's id
  // What it amends, from the motion down to its own parent. A motion has none.
  ancestors: List<Number>,
  // Its changes to the text that its parent would leave. A motion adds clauses to an empty text.
  changes: Map<ClauseNumber, Change>,
  depends_on: List<Number> = [],
  conflicts_with: List<Number> = [],
}

pub fn Proposal.parent(self) -> Number? { @ancestors.last() }

// How a proposal was settled. A step is one vote or withdrawal, with all that fell by it. Steps are
// numbered from 1.
pub data Fate { step: Int, outcome: Outcome }
pub type Outcome = carried | rejected | withdrawn | fell(Cause)

// `because` is the proposal whose fate brought this one down.
pub data Cause { because: Number, link: Link }

pub type Link =
  | amends               // `because` is above it.
  | depends_on(Number)   // `because` is what it depends on, or is above that.
  | conflicts(Conflict)  // `because` was carried, and is the rival or is above it.

// `own` is the proposal that loses, or an amendment that was carried into it.
pub data Conflict { own: Number, rival: Number }

pub type Refusal = settled(Number) | not_ready(Number) | would_fall(Cause) | outvoted(Number)

// A proposal is open for as long as it has no fate.
pub type Agenda {
  pub readonly proposals: List<Proposal> = [],
  pub readonly fates: List<Fate?> = [],
  pub readonly steps: Size = 0,
}
  claim @fates.size == @proposals.size
  claim every at, proposal in @proposals { refers_back(proposal, at) }
  claim every fate in @fates {
    if fate is some(it) { it.step <= @steps }
  }

  // An amendment is always settled before the proposal that it amends.
  claim every at, proposal in @proposals {
    every above in proposal.ancestors { is_settled_first(@fates[at], @fates[above - 1]) }
  }

  // A proposal only falls by a real link to one that was settled in the same step.
  claim every at in 0..@fates.size { is_justified(@proposals, @fates, at) }

  // Nothing stays open once something that it depends on is lost.
  claim every at, proposal in @proposals {
    every needed in proposal.depends_on {
      @fates[at] is not none or lost_by(@proposals, @fates, needed) is none
    }
  }

  // What's carried has all that it depends on, provided that the proposals above it are carried.
  claim every at in 0..@proposals.size {
    if is_carried(@fates[at]) { has_dependencies(@proposals, @fates, at + 1) }
  }

  // Two rivals are never both carried into the same text.
  claim every a in 1..=@proposals.size {
    every b in 1..a { are_kept_apart(@proposals, @fates, a, b) }
  }

fn are_kept_apart(proposals: [Proposal], fates: [Fate?], a: Number, b: Number) -> Bool {
  not (is_secured(proposals, fates, a, proposals[b - 1].ancestors)
    and is_secured(proposals, fates, b, proposals[a - 1].ancestors)
    and are_rivals(proposals, a, b))
}

fn refers_back(proposal: Proposal, count: Int) -> Bool {
  proposal.ancestors.all(number => number <= count)
    and proposal.depends_on.all(number => number <= count)
    and proposal.conflicts_with.all(number => number <= count)
}

// A vote comes strictly after its amendments are settled. What's withdrawn or falls takes its open
// amendments with it, in the same step.
fn is_settled_first(amendment: Fate?, amended: Fate?) -> Bool {
  later = amended else return true
  first = amendment else return false
  if later.outcome is :carried | :rejected {
    first.step < later.step
  } else {
    first.step <= later.step
  }
}

fn is_justified(proposals: [Proposal], fates: [Fate?], at: Size) -> Bool {
  fate = fates[at] else return true
  :fell(cause) = fate.outcome else return true
  if cause.because > fates.size { return false }
  earlier = fates[cause.because - 1] else return false
  earlier.step == fate.step and match cause.link {
    :amends =>
      proposals[at].ancestors.has(cause.because) and earlier.outcome is :withdrawn | :fell(_)
    :depends_on(needed) => proposals[at].depends_on.has(needed)
      and is_within(proposals, needed, cause.because)
      and earlier.outcome is not :carried
    :conflicts(conflict) => conflict.own <= fates.size
      and conflict.rival <= fates.size
      and is_lost_conflict(proposals, fates, at + 1, conflict)
      and is_within(proposals, conflict.rival, cause.because)
      and earlier.outcome is :carried
  }
}

// ## Looking things up

pub fn Agenda.numbers(self) -> List<Number> { List.filled_by(@proposals.size, at => at + 1) }
pub fn Agenda.has(self, number: Number) -> Bool { number <= @proposals.size }
pub fn Agenda.proposal(self, number: Number) -> read Proposal { @proposals[number - 1] }
pub fn Agenda.fate(self, number: Number) -> Fate? { @fates[number - 1] }
pub fn Agenda.is_open(self, number: Number) -> Bool { @fate(number) is none }

pub fn Agenda.motion_of(self, number: Number) -> Number { motion_of(@proposals, number) }

// The proposals that all have to be carried for this one to take effect, from the motion down.
pub fn Agenda.levels(self, number: Number) -> List<Number> {
  @proposal(number).ancestors + [number]
}

pub fn Agenda.is_lost(self, number: Number) -> Bool {
  lost_by(@proposals, @fates, number) is not none
}

pub fn Agenda.are_rivals(self, a: Number, b: Number) -> Bool { are_rivals(@proposals, a, b) }

fn motion_of(proposals: [Proposal], number: Number) -> Number {
  proposals[number - 1].ancestors.first() else number
}

// Whether it was carried at every level, supposing that those in `assumed` are.
pub fn Agenda.would_take_effect(self, number: Number, assumed: [Number] = []) -> Bool {
  is_secured(@proposals, @fates, number, assumed)
}

fn is_secured(proposals: [Proposal], fates: [Fate?], number: Number, assumed: [Number]) -> Bool {
  (is_carried(fates[number - 1]) or assumed.has(number))
    and proposals[number - 1].ancestors.all(
      above => is_carried(fates[above - 1]) or assumed.has(above)
    )
}

fn is_carried(fate: Fate?) -> Bool { fate is some(it) and it.outcome is :carried }
fn is_defeated(fate: Fate?) -> Bool { fate is some(it) and it.outcome is not :carried }

// Whether `inner` is `outer`, or amends it at any depth.
fn is_within(proposals: [Proposal], inner: Number, outer: Number) -> Bool {
  inner == outer or proposals[inner - 1].ancestors.has(outer)
}

// Returns the proposal whose defeat keeps this one from ever taking effect: itself, or one above
// it.
fn lost_by(proposals: [Proposal], fates: [Fate?], number: Number) -> Number? {
  if is_defeated(fates[number - 1]) { return number }
  proposals[number - 1].ancestors.last_where(above => is_defeated(fates[above - 1]))
}

fn has_dependencies(proposals: [Proposal], fates: [Fate?], number: Number) -> Bool {
  proposal = proposals[number - 1]
  proposal.depends_on.all(needed => is_secured(proposals, fates, needed, proposal.ancestors))
}

// Whether `inner` is `outer`, or was carried into it at every level between them.
fn is_part_of(proposals: [Proposal], fates: [Fate?], inner: Number, outer: Number) -> Bool {
  inner == outer
    or (is_carried(fates[inner - 1])
      and proposals[inner - 1].ancestors.has(outer)
      and proposals[inner - 1].ancestors.all(
        above => above <= outer or is_carried(fates[above - 1])
      ))
}

// Two proposals are rivals if either says so, or if they change the same clause of the same motion.
// A proposal is never a rival of what it amends.
fn are_rivals(proposals: [Proposal], a: Number, b: Number) -> Bool {
  if is_within(proposals, a, b) or is_within(proposals, b, a) { return false }
  proposals[a - 1].conflicts_with.has(b)
    or proposals[b - 1].conflicts_with.has(a)
    or (motion_of(proposals, a) == motion_of(proposals, b)
      and proposals[a - 1].changes.any((clause, _) => proposals[b - 1].changes.has(clause)))
}

// A rival only wins once it's in the text that the proposal amends. Until then, it may yet be lost
// with a proposal above it.
fn is_lost_conflict(
  proposals: [Proposal],
  fates: [Fate?],
  number: Number,
  conflict: Conflict,
) -> Bool {
  is_secured(proposals, fates, conflict.rival, proposals[number - 1].ancestors)
    and is_part_of(proposals, fates, conflict.own, number)
    and are_rivals(proposals, conflict.own, conflict.rival)
}

// Returns the proposal, then the one that it fell because of, and so on.
pub fn Agenda.chain(self, number: Number) -> List<Number> {
  require @has(number)

  // The chain always ends, at the vote or the withdrawal of the step that settled this proposal.
  claim terminates
  claim result.first() == number
  claim if @fate(number) is some(own) {
    result.last() is some(origin)
      and @has(origin)
      and @fate(origin) is some(root)
      and root.step == own.step
      and root.outcome is not :fell(_)
  }

  var chain: List<Number> = [number], last = number
  while @fate(last) is some(fate) and fate.outcome is :fell(cause) {
    decreases last

    last = cause.because
    chain.push(last)
  }

  chain
}

// ## Changing it

pub fn Agenda.new() -> Agenda { Agenda {} }

// Returns the new proposal's number.
pub fn Agenda.add(edit self, take proposal: Proposal) -> Number {
  require refers_back(proposal, @proposals.size)
  claim if fails { identical(self, old self) }

  if proposal.ancestors.last_where(above => not @is_open(above)) is some(above) {
    fail Refusal.settled(above)
  }

  if lost_dependency(@proposals, @fates, proposal) is some(cause) { fail Refusal.would_fall(cause) }

  var proposals = copy @proposals, fates = copy @fates
  proposals.push(proposal)
  fates.push(none)
  if lost_conflict(proposals, fates, proposals.size, carried(fates)) is some(conflict) {
    fail Refusal.outvoted(conflict.rival)
  }

  @proposals = proposals
  @fates = fates
  @proposals.size
}

fn Agenda.is_ready_for_vote(self, number: Number) -> Bool {
  has_dependencies(@proposals, @fates, number)
    and lost_conflict(@proposals, @fates, number, carried(@fates)) is none
    and every at, other in @proposals { @fates[at] is not none or not other.ancestors.has(number) }
}

pub fn Agenda.vote(edit self, number: Number, carries: Bool) {
  require @has(number)
  claim if fails { identical(self, old self) }

  if not @is_open(number) { fail Refusal.settled(number) }
  if not @is_ready_for_vote(number) { fail Refusal.not_ready(number) }
  @settle(number, if carries { :carried } else { :rejected })
}

pub fn Agenda.withdraw(edit self, number: Number) {
  require @has(number)
  claim if fails { identical(self, old self) }

  if not @is_open(number) { fail Refusal.settled(number) }
  @settle(number, :withdrawn)
}

fn Agenda.settle(edit self, number: Number, outcome: Outcome) {
  proved require @has(number) and @is_open(number) and outcome is not :fell(_)
  proved require outcome is :withdrawn or @is_ready_for_vote(number)

  step = @steps + 1
  var fates = copy @fates
  fates[number - 1] = Fate { step, outcome }

  winners =
    carried(fates).filter(other => outcome is :carried and is_within(@proposals, other, number))

  // One pass is enough, since a fall only spreads to proposals that were submitted later.
  for at, proposal in @proposals {
    if fates[at] is not none { continue }
    cause = lost_parent(fates, proposal)
      else lost_dependency(@proposals, fates, proposal)
      else lost_conflict(@proposals, fates, at + 1, winners)
        .map(conflict => Cause { because: number, link: :conflicts(conflict) })
      else continue
    fates[at] = Fate { step, outcome: :fell(cause) }
  }

  @fates = fates
  @steps = step
}

fn carried(fates: [Fate?]) -> List<Number> {
  var numbers = List<Number>()
  for at, fate in fates {
    if is_carried(fate) { numbers.push(at + 1) }
  }

  numbers
}

fn lost_parent(fates: [Fate?], proposal: Proposal) -> Cause? {
  above = try proposal.ancestors.last_where(above => fates[above - 1] is not none)
  Cause { because: above, link: :amends }
}

fn lost_dependency(proposals: [Proposal], fates: [Fate?], proposal: Proposal) -> Cause? {
  for needed in proposal.depends_on {
    if lost_by(proposals, fates, needed) is some(because) {
      return Cause { because, link: :depends_on(needed) }
    }
  }

  none
}

// Returns a conflict that this proposal has lost to one of `winners`.
fn lost_conflict(
  proposals: [Proposal],
  fates: [Fate?],
  number: Number,
  winners: [Number],
) -> Conflict? {
  for own in number..fates.size + 1 {
    if not is_part_of(proposals, fates, own, number) { continue }
    for rival in winners {
      if is_lost_conflict(proposals, fates, number, Conflict { own, rival }) {
        return Conflict { own, rival }
      }
    }
  }

  none
}
