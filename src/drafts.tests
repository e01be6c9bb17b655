// Short ways for tests to write proposals, and the meetings that hold them.
import ./agenda { Agenda, Number, Proposal }
import ./clauses { Change, ClauseNumber }
import ./proceedings { WorkingState }
import ./voting_order { AmendmentOrder }

// `changes` is like "+4=trees 2=noon -3", which adds clause 4, replaces 2 and removes 3.
pub fn draft(
  take ancestors: List<Number>,
  changes: Str = "",
  take depends_on: List<Number> = [],
  take conflicts_with: List<Number> = [],
) -> Proposal {
  Proposal {
    title: "A proposal",
    mover: 1,
    ancestors,
    changes: Map.of_pairs(changes.words().map(change)),
    depends_on,
    conflicts_with,
  }
}

fn change(word: Str) -> (ClauseNumber, Change) {
  (clause, text) = word.cut('=')
  wording = text else return (copy clause[1..], :remove)
  if clause.strip_prefix("+") is some(added) { return (copy added, :add(copy wording)) }
  (copy clause, :replace(copy wording))
}

pub fn agenda_of(proposals: [Proposal]) -> Agenda {
  var built = Agenda.restore([], [], 0) else panic("an empty agenda breaks no rule")
  for proposal in proposals { _ = built.add(proposal) }
  built
}

// No putting is used up, and nothing is marked.
pub fn plain_state(rule: AmendmentOrder = :as_submitted, question: Number? = none) -> WorkingState {
  WorkingState { rule, question, used_puttings: Map(), marked: Set() }
}
