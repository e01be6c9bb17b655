// One meeting's proposals, and what has become of each. Nothing here uses a port.
part agenda/changing
part agenda/links
part agenda/proofs
part agenda/reopening
part agenda/restoring
part agenda/restoring_rivals
part agenda/rules

import json { Json }
import sql { Row }
import ./clauses { Change, ClauseNumber }
import ./wording

// Proposals are numbered from 1, in the order that they were submitted to their meeting.
pub type Number = Int where it >= 1

pub data Proposal {
  title: Text,
  mover: Int,  // an account's id
  // What it amends, from the motion down to its own parent. A motion has none.
  ancestors: List<Number>,
  // Its changes to the text that its parent would leave. A motion adds clauses to an empty text.
  changes: Map<ClauseNumber, Change>,
  depends_on: List<Number> = [],
  conflicts_with: List<Number> = [],
}

pub fn Proposal.parent(self) -> Number? { @ancestors.last() }

// How a proposal was settled. A step is one vote or withdrawal, with all that fell by it. Steps are
// numbered from 1.
pub data Fate {
  step: Int,
  outcome: Outcome,
  // A carried amendment spares the clauses that it names but leaves as they were. Neither it nor
  // any amendment below it counts as changing those any more.
  spared: List<ClauseNumber> = [],
}

pub type Outcome = carried | rejected | withdrawn | fell(Cause)

pub type Status = open | carried | rejected | withdrawn | fell
pub Status is Json
pub Status is Row

pub fn Outcome.status(self) -> Status {
  match self {
    :carried => :carried
    :rejected => :rejected
    :withdrawn => :withdrawn
    :fell(_) => :fell
  }
}

// `because` is the proposal whose fate brought this one down.
pub data Cause { because: Number, link: Link }

pub type Link =
  | amends               // `because` is above it.
  | depends_on(Number)   // `because` is what it depends on, or is above that.
  | conflicts(Conflict)  // `because` was carried, and is the rival or is above it.

// `own` is the proposal that loses, or an amendment that was carried into it. `clause` is the
// first that they both changed. A declared conflict has none, and older builds didn't record it.
pub data Conflict { own: Number, rival: Number, clause: ClauseNumber? = none }

pub type Refusal =
  | settled(Number)
  | not_ready(Number)
  | would_fall(Cause)
  | outvoted(Number)
  | built_on(Int)

// A proposal is open for as long as it has no fate. `steps` also counts those that have been
// annulled, but only the steps that stand have fates here.
pub type Agenda {
  pub readonly proposals: List<Proposal> = [],
  pub readonly fates: List<Fate?> = [],
  pub readonly steps: Size = 0,
}
  claim well_formed(@proposals, @fates, @steps)

  // Each step that stands is exactly one vote or withdrawal.
  claim each_step_decides_one(@fates, @steps)

  // An amendment is always settled before the proposal that it amends.
  claim amendments_go_first(@proposals, @fates)

  // A proposal only falls by a real link to one that was settled in the same step.
  claim falls_are_justified(@proposals, @fates)

  // Nothing stays open once something that it depends on is lost.
  claim open_proposals_have_purpose(@proposals, @fates)

  // Nothing stays open once a rival has been carried into the text that it amends.
  claim losers_have_fallen(@proposals, @fates)

  // What's carried has all that it depends on, provided that the proposals above it are carried.
  claim dependencies_are_met(@proposals, @fates)

  // Two rivals are never both carried into the same text.
  claim rivals_are_kept_apart(@proposals, @fates)

  // No proposal is ever lost or reworded, and a result only changes if its step is reopened.
  claim every method {
    (old @proposals).size <= @proposals.size
      and every at, proposal in old @proposals { identical(@proposals[at], proposal) }
  }

  claim every method except [reopen] {
    every at, fate in old @fates { fate is none or fate_of(@fates, at + 1) == fate }
  }

// It and every proposal above it were carried.
pub spec fn Agenda.took_effect(self, number: Int) -> Bool {
  secured(@proposals, @fates, number, [])
}

// It's open, and nothing that it waits for is.
pub spec fn Agenda.can_be_voted_on(self, number: Int) -> Bool {
  ready(@proposals, @fates, number) and fate_of(@fates, number) is none
}

// Nothing takes effect without what it depends on, or together with what it conflicts with.
pub proof fn links_are_honored(agenda: Agenda, number: Number) {
  require agenda.has(number), agenda.took_effect(number)
  claim every needed in agenda.proposals[number - 1].depends_on { agenda.took_effect(needed) }
  claim every other in agenda.proposals[number - 1].conflicts_with {
    within(agenda.proposals, number, other) or not agenda.took_effect(other)
  }
}

// They're all open, and of any two, one amends the other.
pub spec fn Agenda.is_open_branch(self, numbers: [Number]) -> Bool {
  every a in numbers {
    a <= @fates.size
      and @fates[a - 1] is none
      and every b in numbers { a < b or within(@proposals, a, b) }
  }
}

// Nor do two rivals ever meet in a wording that's put to the room.
pub proof fn rivals_never_share_a_text(agenda: Agenda, assumed: [Number], a: Number, b: Number) {
  require agenda.is_open_branch(assumed)
  require secured(agenda.proposals, agenda.fates, a, assumed),
    secured(agenda.proposals, agenda.fates, b, assumed)
  claim not rivals(agenda.proposals, agenda.fates, a, b)

  (proposals, fates) = (agenda.proposals, agenda.fates)
  if rivals(proposals, fates, a, b) {
    prove rivals(proposals, fates, b, a) and kept_apart(proposals, fates, a, b)

    // If an assumed proposal is over just one of them, the lowest such would have fallen.
    lowest = assumed.filter(it => within(proposals, a, it) != within(proposals, b, it)).max()
    if lowest is some(loser) {
      prove unbeaten(proposals, fates, loser)
      if within(proposals, a, loser) {
        prove beaten(proposals, fates, loser, a, b)
      } else {
        prove beaten(proposals, fates, loser, b, a)
      }
    }
  }
}

// A step never has two votes.
pub proof fn step_has_one_vote(agenda: Agenda, a: Number, b: Number) {
  require is_vote(fate_of(agenda.fates, a)), is_vote(fate_of(agenda.fates, b))
  claim a == b or fate_of(agenda.fates, a)?.step != fate_of(agenda.fates, b)?.step

  if fate_of(agenda.fates, a) is some(it) and a != b and fate_of(agenda.fates, b)?.step == it.step {
    // Otherwise the step would have decided both.
    prove agenda.fates.count(fate => decided_in(fate) == it.step) >= 2
  }
}

// ## Looking things up

pub fn Agenda.numbers(self) -> List<Number> {
  claim is_ascending(result)
  claim every number: Number { result.has(number) == (number <= @proposals.size) }

  List.filled_by(@proposals.size, at => at + 1)
}

pub fn Agenda.has(self, number: Number) -> Bool { number <= @proposals.size }
pub fn Agenda.proposal(self, number: Number) -> read Proposal { @proposals[number - 1] }
pub fn Agenda.fate(self, number: Number) -> read Fate? { @fates[number - 1] }
pub fn Agenda.is_open(self, number: Number) -> Bool { @fate(number) is none }

pub fn Agenda.status(self, number: Number) -> Status {
  fate = @fate(number) else return :open
  fate.outcome.status()
}

pub fn Agenda.settled_in(self, step: Int) -> List<Number> {
  claim is_ascending(result)
  claim every number: Number {
    result.has(number) == (fate_of(@fates, number)?.step == step)
  }

  @numbers().filter(number => @fate(number)?.step == step)
}

pub fn Agenda.fates_of_step(self, step: Int) -> Map<Number, Fate> {
  claim every number: Number {
    fate = fate_of(@fates, number)
    result.get(number) == if fate?.step == step { fate } else { none }
  }

  var found = Map<Number, Fate>()
  for at, fate in @fates {
    if fate is some(it) and it.step == step { found[at + 1] = it }
  }

  found
}

pub fn Agenda.has_motion(self, number: Number) -> Bool {
  @has(number) and @motion_of(number) == number
}

pub fn Agenda.motion_of(self, number: Number) -> Number {
  @proposal(number).ancestors.first() else number
}

// The proposals that all have to be carried for this one to take effect, from the motion down.
pub fn Agenda.levels(self, number: Number) -> List<Number> {
  @proposal(number).ancestors + [number]
}

pub fn Agenda.is_lost(self, number: Number) -> Bool {
  lost_by(@proposals, @fates, number) is not none
}

// This goes through the whole agenda, so call it outside any loop.
pub fn Agenda.changing(self) -> Changing { Changing.of(@proposals, @fates) }

pub fn Agenda.are_rivals(self, changing: Changing, a: Number, b: Number) -> Bool {
  proved require changing.is_that_of(@proposals, @fates)

  are_rivals(@proposals, changing, a, b)
}

// Whether it was carried at every level, supposing that those in `assumed` are.
pub fn Agenda.would_take_effect(self, number: Number, assumed: [Number] = []) -> Bool {
  is_secured(@proposals, @fates, number, assumed)
}

// Returns the proposal, then the one that it fell because of, and so on.
pub fn Agenda.chain(self, number: Number) -> List<Number> {
  require @has(number)

  // The chain always ends, at the vote or the withdrawal of the step that settled this proposal.
  claim terminates
  claim result.first() == number
  claim every at in 1..result.size { fell_because(@fates, result[at - 1], result[at]) }
  claim if @fate(number) is some(own) {
    result.last() is some(origin)
      and @has(origin)
      and @fate(origin) is some(root)
      and root.step == own.step
      and root.outcome is not :fell(_)
  }

  var chain: List<Number> = [number], last = number
  while @fate(last) is some(fate) and fate.outcome is :fell(cause) {
    invariant @has(last) and chain.first() == number and chain.last() == last
    invariant every at in 1..chain.size { fell_because(@fates, chain[at - 1], chain[at]) }
    decreases if was_carried(@fates, last) { 0 } else { last }

    last = cause.because
    chain.push(last)
  }

  chain
}

// ## Changing it

// Returns the new proposal's number.
pub fn Agenda.add(edit self, take proposal: Proposal) -> Number {
  require can_follow(@proposals, @proposals.size, proposal)
  claim if fails { identical(self, old self) }
  claim if succeeds {
    result == @proposals.size and @fates == old @fates + [none] and @steps == old @steps
  }

  if proposal.ancestors.last_where(above => not @is_open(above)) is some(above) {
    fail Refusal.settled(above)
  }

  if lost_dependency(@proposals, @fates, proposal) is some(cause) { fail Refusal.would_fall(cause) }

  var proposals = copy @proposals, fates = copy @fates
  proposals.push(proposal)
  fates.push(none)
  changing = Changing.of(proposals, fates)
  if lost_conflict(proposals, fates, changing, proposals.size, carried(fates)) is some(conflict) {
    fail Refusal.outvoted(conflict.rival)
  }

  proof addition_beats_nothing(self, proposals, fates)
  @proposals = proposals
  @fates = fates
  @proposals.size
}

pub fn Agenda.is_ready_for_vote(self, number: Number) -> Bool {
  require @has(number)
  claim result == ready(@proposals, @fates, number)

  has_dependencies(@proposals, @fates, number)
    and every at, other in @proposals { @fates[at] is not none or not other.ancestors.has(number) }
}

pub fn Agenda.vote(edit self, number: Number, carries: Bool) {
  require @has(number)
  claim succeeds == (old self).can_be_voted_on(number)
  claim if succeeds {
    @steps == old @steps + 1
      and @fate(number) is some(fate)
      and fate.step == @steps
      and fate.outcome == if carries { :carried } else { :rejected }
  }

  claim if succeeds { spares_the_unaltered(old self, @fates, number) }

  // A vote brings nothing down over a clause whose words it didn't alter.
  claim if succeeds { falls_are_over_altered_clauses(old self, @fates, number) }

  claim only_others_fall(old @fates, @fates, number, @steps)
  claim if fails { identical(self, old self) }

  if not @is_open(number) { fail Refusal.settled(number) }
  if not @is_ready_for_vote(number) { fail Refusal.not_ready(number) }
  is_amendment = @proposal(number).parent() is not none
  spared = if carries and is_amendment { wording.unaltered_by(self, number) } else { [] }
  @settle(number, if carries { :carried } else { :rejected }, spared)
  proof live_conflicts_are_over_altered_clauses(old self, self, number)
}

pub fn Agenda.withdraw(edit self, number: Number) {
  require @has(number)
  claim succeeds == (old self).is_open(number)
  claim if succeeds {
    @steps == old @steps + 1 and @fate(number) == Fate { step: @steps, outcome: :withdrawn }
  }

  claim only_others_fall(old @fates, @fates, number, @steps)
  claim if fails { identical(self, old self) }

  if not @is_open(number) { fail Refusal.settled(number) }
  @settle(number, :withdrawn)
}

fn Agenda.settle(edit self, number: Number, outcome: Outcome, spared: [ClauseNumber] = []) {
  proved require @has(number) and @is_open(number) and outcome is not :fell(_)
  proved require outcome is :withdrawn or ready(@proposals, @fates, number)
  claim @steps == old @steps + 1 and @fate(number) == Fate { step: @steps, outcome, spared }
  claim only_others_fall(old @fates, @fates, number, @steps)
  claim conflicts_are_live(@proposals, old @fates, @fates, number)

  step = @steps + 1
  var fates = copy @fates
  fates[number - 1] = Fate { step, outcome, spared }

  changing = Changing.of(@proposals, fates)  // A fall spares nothing, so this stays right.
  winners =
    carried(fates).filter(other => outcome is :carried and is_within(@proposals, other, number))

  // One pass is enough, since a fall only spreads to proposals that were submitted later.
  for at, proposal in @proposals {
    invariant fates.size == @fates.size and fates[number - 1] == Fate { step, outcome, spared }
    invariant every i, fate in fates {
      i == number - 1
        or fate == @fates[i]
        or (@fates[i] is none
          and fate is some(it)
          and it.step == step
          and it.outcome is :fell(_)
          and it.spared.is_empty())
    }

    invariant every i in at..fates.size { i == number - 1 or fates[i] == @fates[i] }
    invariant changing.is_that_of(@proposals, fates)
    invariant falls_are_justified(@proposals, fates)
    invariant conflicts_are_live(@proposals, @fates, fates, number)
    invariant every i in 0..at {
      if fates[i] is none {
        (every above in @proposals[i].ancestors { fate_of(fates, above) is none })
          and every needed in @proposals[i].depends_on { not lost(@proposals, fates, needed) }
      }
    }

    invariant every i in 0..at {
      if fates[i] is none { not_beaten_by(@proposals, fates, i + 1, winners) }
    }

    if fates[at] is not none { continue }
    cause = lost_parent(fates, proposal)
      else lost_dependency(@proposals, fates, proposal)
      else lost_conflict(@proposals, fates, changing, at + 1, winners)
        .map(conflict => Cause { because: number, link: :conflicts(conflict) })
      else continue
    spec earlier = fates
    spec why = cause
    fates[at] = Fate { step, outcome: :fell(cause) }
    proof fall_keeps_the_reasons(@proposals, @fates, earlier, fates, number, at + 1, step, why)
  }

  proof rivals_stay_apart(@proposals, @fates, fates, @steps, number)
  proof no_loser_is_left(@proposals, @fates, fates, @steps, number, winners)
  @fates = fates
  @steps = step
}
