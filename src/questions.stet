// The routes by which the chair gets the wording that's before the room, and puts it to a vote.
import error
import json { Json }
import server/db { Tx }
import server/http { SignedIn }
import server/row_ids
import server/verbs { Verbs }
import ./access { Bearer, ChairOrClerk }
import ./agenda { Agenda, Number, levels_above }
import ./clauses { ClauseNumber }
import ./proceedings { putting_of }
import ./storage { Meeting }
import ./views { ProposalView }
import ./wording { Clause, reads }

pub fn add_routes(edit router: http.Router<Bearer>) {
  router.query("GET /meetings/:id/question", show_question)
  router.change("DELETE /meetings/:id/question", take_question_back)

  // A repeat mustn't be shown a question that has since been decided.
  router.change("PUT /meetings/:id/question", put_question, key: :ignored)
}

// `changes` are what carrying it would do, with its own carried amendments worked in. `text` is the
// whole motion as it would then read, supposing that the proposals above it are carried too.
data Question is Json {
  is_put: Bool,
  putting: Int?,  // While it's put, this is how many times it has been. A result has to give it.
  proposal: ProposalView,
  changes: List<Difference>,
  text: List<Clause>,
  falls_if_carried: List<Number>,
  falls_if_rejected: List<Number>,
}

// The library asks where a change's reply gets its text, so that a repeat never shows a row that
// has been deleted. These come from proposals, which never are, and this reply isn't kept for
// repeats.
Question is row_ids.Searchable {
  skip proposal
  skip changes
  skip text
}

data Difference { clause: ClauseNumber, before: Text?, after: Text? }
Difference is Json { writes_null = true }

fn show_question(_: SignedIn<Bearer>, edit tx: Tx, id: Int) -> Question {
  question(storage.load(edit tx, id))
}

data NewQuestion is Json { proposal: Number }

fn put_question(caller: ChairOrClerk, edit tx: Tx, id: Int, body: NewQuestion) -> Question {
  question(storage.change(edit tx, caller.bearer, id, proceedings => {
    proceedings.put_question(body.proposal)
  }))
}

fn take_question_back(caller: ChairOrClerk, edit tx: Tx, id: Int) {
  _ = storage.change(edit tx, caller.bearer, id, proceedings => proceedings.take_question_back())
}

fn question(meeting: Meeting) -> Question {
  spec agenda = meeting.proceedings.agenda
  spec put = meeting.proceedings.question
  claim succeeds == agenda.fates.has(none)
  claim if succeeds {
    result.is_put == (put is not none) and (put is none or put == result.proposal.number)
  }

  claim if succeeds {
    result.putting == if put is some(it) { some(putting_of(meeting.proceedings, it)) } else { none }
  }

  claim if succeeds { agenda.can_be_voted_on(result.proposal.number) }
  claim if succeeds and wording.text_with(agenda, result.proposal.number) returns text {
    result.text == text
  }

  claim if succeeds and wording.text_without(agenda, result.proposal.number) returns text {
    are_differences(text, result.text, result.changes)
  }

  // So the chair is shown just the clauses that the amendment will count as changing.
  claim if succeeds {
    every clause: ClauseNumber {
      wording.alters(agenda, result.proposal.number, clause)
        == any it in result.changes { it.clause == clause }
    }
  }

  proceedings = meeting.proceedings
  number = proceedings.next_vote() else fail error.not_found("no proposal is open")
  before = wording.text_without(proceedings.agenda, number)
  text = wording.text_with(proceedings.agenda, number)
  changes = differences(before, text)
  proof differences_are_what_it_alters(proceedings.agenda, number, before, text, changes)
  Question {
    is_put: proceedings.question is not none,
    putting: proceedings.question.map(it => proceedings.putting(it)),
    proposal: views.proposal(meeting, number, :council),
    changes,
    text,
    falls_if_carried: would_fall(proceedings.agenda, number, carries: true),
    falls_if_rejected: would_fall(proceedings.agenda, number, carries: false),
  }
}

fn would_fall(take agenda: Agenda, number: Number, carries: Bool) -> List<Number> {
  proved require agenda.can_be_voted_on(number)
  claim Agenda.vote never failed

  agenda.vote(number, carries) catch _ { panic("the next proposal is ready for its vote") }
  agenda.settled_in(agenda.steps).filter(other => other != number)
}

// It has each clause whose words differ, with its words on both sides, and no other.
spec fn are_differences(before: [Clause], after: [Clause], listed: [Difference]) -> Bool {
  (every it in listed {
    it.before != it.after
      and reads(before, it.clause, it.before)
      and reads(after, it.clause, it.after)
  })
    and (every it in before {
      reads(after, it.number, it.text) or any found in listed { found.clause == it.number }
    })
    and every it in after {
      reads(before, it.number, it.text) or any found in listed { found.clause == it.number }
    }
}

proof fn differences_are_what_it_alters(
  agenda: Agenda,
  number: Number,
  before: [Clause],
  after: [Clause],
  listed: [Difference],
) {
  spec motion = wording.motion_over(agenda, number)
  spec above = levels_above(agenda.proposals, number)

  require wording.is_text(agenda, motion, above, before),
    wording.is_text(agenda, motion, above + [number], after)
  require are_differences(before, after, listed)

  claim every clause: ClauseNumber {
    wording.alters(agenda, number, clause) == any it in listed { it.clause == clause }
  } by {
    wording.text_has_the_words(agenda, motion, above, before, clause)
    wording.text_has_the_words(agenda, motion, above + [number], after, clause)
  }
}

fn differences(before: [Clause], after: [Clause]) -> List<Difference> {
  proved require before.all_distinct(it => it.number) and after.all_distinct(it => it.number)
  claim are_differences(before, after, result)

  var found = Map.of(
    before,
    it => (copy it.number, Difference { clause: it.number, before: it.text, after: none }),
  )
  for at, it in after {
    invariant every number, entry in found {
      entry.clause == number
        and reads(before, number, entry.before)
        and reads(after[..at], number, entry.after)
    }

    invariant every clause in before + after[..at] { found.has(clause.number) }

    found.get_or_insert(it.number, Difference {
      clause: it.number,
      before: none,
      after: none,
    }).after = it.text
  }

  found.values().filter(it => it.before != it.after).sorted_by(it => clauses.position(it.clause))
}
