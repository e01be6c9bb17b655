// How a meeting stands. Each request that changes a meeting calls one method, here or in a part.
part proceedings/annulling
part proceedings/proofs
part proceedings/restoring
part proceedings/rules
part proceedings/withholding

import error
import json { Json }
import ./agenda {
  Agenda, Fate, Number, Outcome, Proposal, Refusal, fate_of, is_ascending, is_built_on,
  is_reopening, is_vote, is_vote_on, levels_above, was_carried,
}
import ./annulments { Annulled, AnnulledStep, Annulment }
import ./quotas
import ./refusals
import ./submission { Flaw }
import ./voting_order { AmendmentOrder, has_no_circle, is_addition, is_insertion, is_voting_order }
import ./wording

pub type Count = Int where it >= 0
pub data Tally is Json { in_favor: Count, against: Count, abstained: Count = 0 }

// Who recorded a vote or a withdrawal, and when. A vote has a tally if it was counted.
pub data Minute { recorded_by: Int, at: Moment, tally: Tally? = none }

// How many of each proposal's puttings are used up, if any. One is used up when its question is
// taken back, or its vote is annulled.
pub type UsedPuttings = Map<Number, Count>

// The proposals that a clerk has marked. A mark only has an effect while its proposal is dropped,
// and has none once that has ever been carried.
pub type Marked = Set<Number>

pub type Proceedings {
  pub readonly rule: AmendmentOrder,
  pub readonly agenda: Agenda,
  pub readonly minutes: List<Minute>,
  // The proposal that has been put to the room. The agenda is frozen until its result is recorded,
  // so that a late amendment or withdrawal can't change what's being voted on.
  pub readonly question: Number?,
  pub readonly used_puttings: UsedPuttings,
  pub readonly annulled: Annulled,
  pub readonly marked: Marked,
}
  claim keeps_its_rules(@agenda, @minutes, @question, @annulled)

  claim every method { adds_to(old self, self) }
  claim every method { annuls_nothing_in_use(old self, self) }
  claim every method { keeps_the_freeze(old self, self) }
  claim every method { votes_were_put(old self, self) }
  claim every method { keeps_the_chosen_rule(old self, self) }
  claim every method { never_reuses_a_putting(old self, self) }
  claim every method { keeps_marks_apart(old self, self) }

// ## Reading the steps

// What a step settled, whether or not it has been annulled since.
pub fn Proceedings.settled_in(self, step: Int) -> List<Number> {
  claim is_ascending(result)
  claim every number: Number {
    result.has(number) == (recorded(self, step, number) is not none)
  }

  annulled = @annulled.get(step) else return @agenda.settled_in(step)
  @agenda.numbers().filter(number => annulled.fates.has(number))
}

// How that step settled one of those.
pub fn Proceedings.outcome_in(self, step: Int, number: Number) -> Outcome {
  claim recorded(self, step, number)?.outcome == result

  if @annulled.get(step) is some(annulled) { return annulled.fates[number].outcome }
  if @agenda.fate(number) is some(fate) and fate.step == step { return fate.outcome }
  panic("the step settled it")
}

// ## The order of votes

pub fn Proceedings.choose_rule(edit self, rule: AmendmentOrder) {
  has_voted = @agenda.numbers().any(number => @agenda.status(number) is :carried | :rejected)
    or @annulled.any((_, it) => it.voted_on() is not none)
  if has_voted or @question is not none {
    fail error.conflict("the rules can't change once voting has begun", code: "voting_begun")
  }

  @rule = rule
}

pub fn Proceedings.remaining_votes(self) -> List<Number> {
  claim is_voting_order(@agenda, result)

  voting_order.remaining(@agenda, @rule)
}

// While any proposal is open, there's a next vote.
pub fn Proceedings.next_vote(self) -> Number? {
  claim terminates
  claim (result is none) == @agenda.fates.all(fate => fate is not none)
  claim if result is some(next) { @agenda.can_be_voted_on(next) }
  claim @question is none or result == @question
  claim if @question is none and @remaining_votes() returns order { result == order.first() }

  @question else @remaining_votes().first()
}

// ## Taking a vote

pub fn Proceedings.put_question(edit self, number: Number) {
  claim if (old self).next_vote() returns next { succeeds == (next == number) }
  claim if succeeds { @question == number }
  claim identical(@used_puttings, old @used_puttings)

  next = @next_vote() else fail error.conflict("no proposal is open", code: "not_next")
  if number != next {
    fail error.conflict("proposal {next} is the next to be voted on", code: "not_next")
  }

  @question = number
}

// How many times a proposal has been put, counting the time that it's put now, or will be next.
pub fn Proceedings.putting(self, number: Number) -> Int { (@used_puttings.get(number) else 0) + 1 }

pub fn Proceedings.take_question_back(edit self) {
  claim @question is none
  claim every number: Number {
    putting_of(self, number)
      == putting_of(old self, number) + if old @question == number { 1 } else { 0 }
  }

  put = @question else return
  @used_puttings.get_or_insert(put, 0) += 1
  @question = none
}

pub fn Proceedings.record_vote(
  edit self,
  number: Number,
  putting: Int,
  carries: Bool,
  minute: Minute,
) {
  claim succeeds == (old @question == number and putting_of(old self, number) == putting)
  claim if fails { identical(self, old self) }
  claim if succeeds {
    is_vote_on(old @agenda, @agenda, number) and was_carried(@agenda.fates, number) == carries
  }

  claim if succeeds { @minutes == old @minutes + [minute] }

  if @question != number {
    fail error.conflict("proposal {number} isn't the question that's put", code: "not_put")
  }

  if putting != @putting(number) { fail refusals.of_putting(number, @putting(number)) }
  @agenda.vote(number, carries) catch refusal { fail refusals.of_agenda(refusal) }
  @minutes.push(minute)
  @question = none
}

// ## Submitting and withdrawing

fn Proceedings.check_not_frozen(self) {
  if @question is some(number) {
    fail error.conflict("proposal {number} is being voted on", code: "vote_in_progress")
  }
}

pub fn Proceedings.submit(edit self, take proposal: Proposal) {
  claim if succeeds { is_addition(old @agenda, old proposal, @agenda) }

  // A new proposal never changes the order among the votes that were already listed.
  claim if succeeds
      and (old self).remaining_votes() returns listed
      and @remaining_votes() returns order {
    is_insertion(listed, @agenda.proposals.size, order)
  }

  claim if succeeds and @remaining_votes() returns order {
    submission.keeps_to_the_queue(@agenda, @agenda.proposals.size, order)
  }

  @check_not_frozen()
  quotas.check(@agenda, proposal)

  // It's given a copy, so that a refusal leaves the agenda as it was.
  @agenda = submission.submit(copy @agenda, @rule, proposal) catch e {
    fail match e {
      Refusal(refusal) => refusals.of_agenda(refusal)
      Flaw(flaw) => refusals.of_submission(flaw)
    }
  }
}

pub fn Proceedings.withdraw(edit self, number: Number, minute: Minute) {
  claim succeeds == (old @question is none and fate_of(old @agenda.fates, number) is none)
  claim if succeeds {
    fate_of(@agenda.fates, number) == Fate { step: old @agenda.steps + 1, outcome: :withdrawn }
      and @minutes == old @minutes + [minute]
  }

  @check_not_frozen()
  @agenda.withdraw(number) catch refusal { fail refusals.of_agenda(refusal) }
  @minutes.push(minute)
}
