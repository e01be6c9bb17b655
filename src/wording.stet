// What a motion says, given the results so far.
part wording/proofs, wording/rules

import json { Json }
import ./agenda {
  Agenda, Number, both_change_a_clause, changes, is_vote_on, levels_above,
  rivals_never_share_a_text, secured, spares, was_carried, within,
}
import ./clauses { Change, ClauseNumber }

// `source` is the proposal that gave the clause these words.
pub data Clause { number: ClauseNumber, text: Text, source: Number }
pub Clause is Json

// Returns the text that the council adopted, which is empty unless the motion was carried.
pub fn final_text(agenda: Agenda, motion: Number) -> List<Clause> {
  claim is_text(agenda, motion, [], result)
  claim loses_no_change(agenda, motion, [], result)

  text_assuming(agenda, motion, [])
}

// Returns the text that a proposal changes, as the proposals above it have it now.
pub fn text_without(agenda: Agenda, number: Number) -> List<Clause> {
  require agenda.has(number)
  spec motion = motion_over(agenda, number)
  spec above = levels_above(agenda.proposals, number)
  claim is_text(agenda, motion, above, result)
  claim if agenda.is_open(number) { loses_no_change(agenda, motion, above, result) }

  text_assuming(agenda, agenda.motion_of(number), agenda.proposal(number).ancestors)
}

// Returns that same text with the proposal's changes, as they've been amended so far.
pub fn text_with(agenda: Agenda, number: Number) -> List<Clause> {
  require agenda.has(number)
  spec motion = motion_over(agenda, number)
  spec levels = levels_above(agenda.proposals, number) + [number]
  claim is_text(agenda, motion, levels, result)
  claim if agenda.is_open(number) { loses_no_change(agenda, motion, levels, result) }

  text_assuming(agenda, agenda.motion_of(number), agenda.levels(number))
}

// Returns the clauses that a proposal, with its carried amendments, would leave as they are
// although it changes them.
pub fn unaltered_by(agenda: Agenda, number: Number) -> List<ClauseNumber> {
  require agenda.has(number), agenda.is_open(number)
  claim every clause: ClauseNumber {
    result.has(clause)
      == (brings_a_change(agenda, number, clause) and not alters(agenda, number, clause))
  }

  motion = agenda.motion_of(number)
  (above, levels) = (agenda.proposal(number).ancestors, agenda.levels(number))
  (before, after) = (last_changes(agenda, motion, above), last_changes(agenda, motion, levels))
  proof sources_give_the_words(agenda, motion, above, before)
  proof sources_give_the_words(agenda, motion, levels, after)
  proof its_changes_come_last(agenda, number, levels, after)

  var unaltered = List<ClauseNumber>()
  for clause, source in after {
    invariant every it: ClauseNumber {
      unaltered.has(it)
        == (not _rest.has(it)
          and brings_a_change(agenda, number, it)
          and not alters(agenda, number, it))
    }

    is_its_own = source == number or agenda.proposal(source).ancestors.has(number)
    if is_its_own and words_from(agenda, after, clause) == words_from(agenda, before, clause) {
      unaltered.push(clause)
    }
  }

  unaltered
}

fn words_from(agenda: Agenda, sources: Sources, clause: ClauseNumber) -> Str? {
  claim result
    == if sources.get(clause) is some(source) { words_by(agenda, source, clause) } else { none }

  agenda.proposal(try sources.get(clause)).changes[clause].wording()
}

fn text_assuming(agenda: Agenda, motion: Number, assumed: [Number]) -> List<Clause> {
  claim is_text(agenda, motion, assumed, result)
  claim if agenda.is_open_branch(assumed) { loses_no_change(agenda, motion, assumed, result) }

  sources = last_changes(agenda, motion, assumed)
  proof only_amendments_override(agenda, motion, assumed, sources)
  clauses_from(agenda, sources)
}

// For each clause, the proposal that has the last word on it.
type Sources = Map<ClauseNumber, Number>

// Counts the proposals in `assumed` as carried too. An amendment has a higher number than what it
// amends, so it overrides that.
fn last_changes(agenda: Agenda, motion: Number, assumed: [Number]) -> Sources {
  claim are_last_changes(agenda, motion, assumed, agenda.proposals.size, result)

  changing = agenda.changing()
  var sources: Sources = Map()
  for at, proposal in agenda.proposals {
    invariant are_last_changes(agenda, motion, assumed, at, sources)

    number = at + 1
    if agenda.motion_of(number) == motion and agenda.would_take_effect(number, assumed) {
      spec before = sources
      for clause, _ in proposal.changes {
        invariant every key: ClauseNumber {
          sources.get(key)
            == if changes(agenda.proposals, agenda.fates, number, key) and not _rest.has(key) {
              some(number)
            } else {
              before.get(key)
            }
        }

        if changing.has(number, clause) { sources[clause] = number }
      }
    }
  }

  sources
}

fn clauses_from(agenda: Agenda, sources: Sources) -> List<Clause> {
  claim every clause in result {
    sources.get(clause.number) == clause.source and has_its_words(agenda, clause)
  }

  claim every number, source in sources {
    change_by(agenda, source, number) is some(:remove)
      or any clause in result { clause.number == number }
  }

  claim is_in_order(result)

  var found = List<Clause>()
  for number, source in sources {
    invariant every clause in found {
      sources.get(clause.number) == clause.source and has_its_words(agenda, clause)
    }

    invariant found.all_distinct(clause => clause.number)
    invariant every clause in found { not _rest.has(clause.number) }
    invariant every done, by in sources {
      _rest.has(done)
        or change_by(agenda, by, done) is some(:remove)
        or any clause in found { clause.number == done }
    }

    if agenda.proposal(source).changes[number].wording() is some(text) {
      found.push(Clause { number, text, source })
    }
  }

  found.sorted_by(clause => clauses.position(clause.number))
}
