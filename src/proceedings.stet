// How a meeting stands. Each request that changes a meeting calls one method here.
part proceedings/proofs
part proceedings/rules

import error
import json { Json }
import ./agenda {
  Agenda, Fate, Number, Outcome, Proposal, Refusal, fate_of, is_ascending, is_built_on,
  is_reopening, is_vote, is_vote_on, levels_above, was_carried,
}
import ./annulments { Annulled, AnnulledStep, Annulment }
import ./quotas
import ./refusals
import ./submission { Flaw }
import ./voting_order { AmendmentOrder, has_no_circle, is_addition, is_insertion, is_voting_order }
import ./wording

pub type Count = Int where it >= 0
pub data Tally is Json { in_favor: Count, against: Count, abstained: Count = 0 }

// Who recorded a vote or a withdrawal, and when. A vote has a tally if it was counted.
pub data Minute { recorded_by: Int, at: Moment, tally: Tally? = none }

// How many times each proposal's question has been taken back or its vote annulled, if ever.
pub type TakenBack = Map<Number, Count>

// The proposals that a clerk has marked. A mark only has an effect while its proposal is dropped,
// and has none once that has ever been carried.
pub type Marked = Set<Number>

pub type Proceedings {
  pub readonly rule: AmendmentOrder,
  pub readonly agenda: Agenda,
  pub readonly minutes: List<Minute>,
  // The proposal that has been put to the room. The agenda is frozen until its result is recorded,
  // so that a late amendment or withdrawal can't change what's being voted on.
  pub readonly question: Number?,
  pub readonly taken_back: TakenBack,
  pub readonly annulled: Annulled,
  pub readonly marked: Marked,
}
  claim keeps_its_rules(@agenda, @minutes, @question, @annulled)

  claim every method { adds_to(old self, self) }
  claim every method { annuls_nothing_in_use(old self, self) }
  claim every method { keeps_the_freeze(old self, self) }
  claim every method { votes_were_put(old self, self) }
  claim every method { keeps_the_chosen_rule(old self, self) }
  claim every method { never_reuses_a_putting(old self, self) }
  claim every method { keeps_marks_apart(old self, self) }

// Returns none if what was saved breaks a rule.
pub fn Proceedings.restore(
  rule: AmendmentOrder,
  take agenda: Agenda,
  take minutes: List<Minute>,
  question: Number?,
  take taken_back: TakenBack,
  take annulled: Annulled = Map(),
  take marked: Marked = Set(),
) -> Proceedings? {
  claim (result is not none) == keeps_its_rules(agenda, minutes, question, annulled)
  claim if result is some(it) {
    it.rule == rule
      and identical(it.agenda, agenda)
      and it.minutes == minutes
      and it.question == question
      and identical(it.taken_back, taken_back)
      and identical(it.annulled, annulled)
      and identical(it.marked, marked)
  }

  if minutes.size != agenda.steps or voting_order.has_circle(agenda) { return none }
  if not annulments.are_sound(annulled, agenda) { return none }
  if question is some(put)
      and not (agenda.has(put) and agenda.is_open(put) and agenda.is_ready_for_vote(put)) {
    return none
  }

  Proceedings { rule, agenda, minutes, question, taken_back, annulled, marked }
}

// What a step settled, whether or not it has been annulled since.
pub fn Proceedings.settled_in(self, step: Int) -> List<Number> {
  claim is_ascending(result)
  claim every number: Number {
    result.has(number) == (recorded(self, step, number) is not none)
  }

  annulled = @annulled.get(step) else return @agenda.settled_in(step)
  @agenda.numbers().filter(number => annulled.fates.has(number))
}

// How that step settled one of those.
pub fn Proceedings.outcome_in(self, step: Int, number: Number) -> Outcome {
  claim recorded(self, step, number)?.outcome == result

  if @annulled.get(step) is some(annulled) { return annulled.fates[number].outcome }
  if @agenda.fate(number) is some(fate) and fate.step == step { return fate.outcome }
  panic("the step settled it")
}

pub fn Proceedings.choose_rule(edit self, rule: AmendmentOrder) {
  has_voted = @agenda.numbers().any(number => @agenda.status(number) is :carried | :rejected)
    or @annulled.any((_, it) => it.voted_on() is not none)
  if has_voted or @question is not none {
    fail error.conflict("the rules can't change once voting has begun", code: "voting_begun")
  }

  @rule = rule
}

pub fn Proceedings.remaining_votes(self) -> List<Number> {
  claim is_voting_order(@agenda, result)

  voting_order.remaining(@agenda, @rule)
}

// While any proposal is open, there's a next vote.
pub fn Proceedings.next_vote(self) -> Number? {
  claim terminates
  claim (result is none) == @agenda.fates.all(fate => fate is not none)
  claim if result is some(next) { @agenda.can_be_voted_on(next) }
  claim @question is none or result == @question
  claim if @question is none and @remaining_votes() returns order { result == order.first() }

  @question else @remaining_votes().first()
}

pub fn Proceedings.put_question(edit self, number: Number) {
  claim if (old self).next_vote() returns next { succeeds == (next == number) }
  claim if succeeds { @question == number }
  claim identical(@taken_back, old @taken_back)

  next = @next_vote() else fail error.conflict("no proposal is open", code: "not_next")
  if number != next {
    fail error.conflict("proposal {next} is the next to be voted on", code: "not_next")
  }

  @question = number
}

// How many times a proposal has been put, counting the time that it's put now, or will be next.
pub fn Proceedings.putting(self, number: Number) -> Int { (@taken_back.get(number) else 0) + 1 }

pub fn Proceedings.take_question_back(edit self) {
  claim @question is none
  claim every number: Number {
    putting_of(self, number)
      == putting_of(old self, number) + if old @question == number { 1 } else { 0 }
  }

  put = @question else return
  @taken_back.get_or_insert(put, 0) += 1
  @question = none
}

pub fn Proceedings.record_vote(
  edit self,
  number: Number,
  putting: Int,
  carries: Bool,
  minute: Minute,
) {
  claim succeeds == (old @question == number and putting_of(old self, number) == putting)
  claim if fails { identical(self, old self) }
  claim if succeeds {
    is_vote_on(old @agenda, @agenda, number) and was_carried(@agenda.fates, number) == carries
  }

  claim if succeeds { @minutes == old @minutes + [minute] }

  if @question != number {
    fail error.conflict("proposal {number} isn't the question that's put", code: "not_put")
  }

  if putting != @putting(number) { fail refusals.of_putting(number, @putting(number)) }
  @agenda.vote(number, carries) catch refusal { fail refusals.of_agenda(refusal) }
  @minutes.push(minute)
  @question = none
}

fn Proceedings.check_not_frozen(self) {
  if @question is some(number) {
    fail error.conflict("proposal {number} is being voted on", code: "vote_in_progress")
  }
}

pub fn Proceedings.submit(edit self, take proposal: Proposal) {
  claim if succeeds { is_addition(old @agenda, old proposal, @agenda) }

  // A new proposal never changes the order among the votes that were already listed.
  claim if succeeds
      and (old self).remaining_votes() returns listed
      and @remaining_votes() returns order {
    is_insertion(listed, @agenda.proposals.size, order)
  }

  claim if succeeds and @remaining_votes() returns order {
    submission.keeps_to_the_queue(@agenda, @agenda.proposals.size, order)
  }

  @check_not_frozen()
  quotas.check(@agenda, proposal)

  // It's given a copy, so that a refusal leaves the agenda as it was.
  @agenda = submission.submit(copy @agenda, @rule, proposal) catch e {
    fail match e {
      Refusal(refusal) => refusals.of_agenda(refusal)
      Flaw(flaw) => refusals.of_submission(flaw)
    }
  }
}

pub fn Proceedings.withdraw(edit self, number: Number, minute: Minute) {
  claim succeeds == (old @question is none and fate_of(old @agenda.fates, number) is none)
  claim if succeeds {
    fate_of(@agenda.fates, number) == Fate { step: old @agenda.steps + 1, outcome: :withdrawn }
      and @minutes == old @minutes + [minute]
  }

  @check_not_frozen()
  @agenda.withdraw(number) catch refusal { fail refusals.of_agenda(refusal) }
  @minutes.push(minute)
}

pub fn Proceedings.annul(edit self, step: Int, take annulment: Annulment) {
  claim if fails { identical(self, old self) }
  claim if succeeds {
    is_reopening(old @agenda, @agenda, step) and @annulled.get(step)?.annulment == old annulment
  }

  // It's only refused for one of these reasons, and always is for any of them.
  claim succeeds
    == (1 <= step <= old @agenda.steps
      and old @question is none
      and not (old @annulled).has(step)
      and not is_built_on(old @agenda, step)
      and reopens_no_circle(old @agenda, step)
      and (old @annulled).size < 100)

  claim if succeeds {
    every number: Number {
      was = fate_of(old @agenda.fates, number)
      putting_of(self, number)
        == putting_of(old self, number) + if is_vote(was) and was?.step == step { 1 } else { 0 }
    }
  }

  if not (1 <= step <= @agenda.steps) { fail error.not_found() }
  @check_not_frozen()
  if @annulled.has(step) {
    fail error.conflict("step {step} has already been annulled", code: "already_annulled")
  }

  // It's tried on a copy, so that a refusal leaves the agenda as it was.
  var reopened = copy @agenda
  reopened.reopen(step) catch refusal { fail refusals.of_agenda(refusal) }
  if voting_order.has_circle(reopened) {
    fail error.conflict("votes would wait for each other in a circle", code: "circular_dependency")
  }

  if @annulled.size >= quotas.max_annulments {
    fail error.conflict("a meeting holds {quotas.max_annulments} annulments", code: "meeting_full")
  }

  kept = AnnulledStep { annulment, fates: @agenda.fates_of_step(step) }
  proof annulments.step_is_whole(@agenda, step, kept.fates)
  voted = kept.voted_on()
  prove every number: Number {
    (voted == number)
      == (is_vote(fate_of(@agenda.fates, number)) and fate_of(@agenda.fates, number)?.step == step)
  } by {
    if voted is some(it) and is_vote(fate_of(@agenda.fates, number)) {
      agenda.step_has_one_vote(@agenda, it, number)
    }
  }

  if voted is some(number) { @taken_back.get_or_insert(number, 0) += 1 }
  @annulled[step] = kept
  @agenda = reopened
}

// ## Withholding a proposal from the public

pub fn Proceedings.is_withheld(self, number: Number) -> Bool {
  claim result == is_withheld_proposal(self, number)

  @marked.has(number)
    and @agenda.has(number)
    and @is_dropped(number)
    and not @was_once_carried(number)
}

// Returns the proposals whose titles and words the public isn't shown.
pub fn Proceedings.hidden(self) -> List<Number> {
  claim is_ascending(result)
  claim every number: Number { result.has(number) == is_hidden(self, number) }

  @agenda.numbers().filter(number => @agenda.levels(number).any(level => @is_withheld(level)))
}

pub fn Proceedings.mark(edit self, number: Number) {
  claim succeeds == can_be_withheld(old self, number)
  claim same_but_for_marks(old self, self)
  claim every it: Number {
    @marked.has(it) == ((old @marked).has(it) or (succeeds and it == number))
  }

  if not @agenda.has(number) { fail error.not_found() }
  kind: Literal = if @agenda.has_motion(number) { "motion" } else { "amendment" }
  if not @is_dropped(number) {
    fail error.conflict("{kind} {number} is neither withdrawn nor fallen", code: "cannot_withhold")
  }

  if @was_once_carried(number) {
    fail error.conflict("{kind} {number} was once carried", code: "cannot_withhold")
  }

  @marked.add(number)
}

pub fn Proceedings.clear_mark(edit self, number: Number) {
  claim succeeds == (number <= old @agenda.proposals.size)
  claim same_but_for_marks(old self, self)
  claim every it: Number {
    @marked.has(it) == ((old @marked).has(it) and (fails or it != number))
  }

  if not @agenda.has(number) { fail error.not_found() }
  _ = @marked.swap_remove(number)
}

fn Proceedings.is_dropped(self, number: Number) -> Bool {
  @agenda.status(number) is :withdrawn | :fell
}

// Whether it was carried by a vote that has been annulled.
fn Proceedings.was_once_carried(self, number: Number) -> Bool {
  @annulled.any((_, it) => it.fates.get(number)?.outcome == :carried)
}
