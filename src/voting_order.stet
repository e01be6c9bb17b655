// The order in which the open proposals are voted on.
import json { Json }
import sql { Row }
import ./agenda { Agenda, Number, Proposal }
import ./clauses

// The council's rule for amendments to the same proposal. Motions go in the order submitted.
pub type AmendmentOrder =
  | as_submitted
  | latest_first
  | by_clause       // by the first clause that each changes
  | furthest_first  // by how many clauses each removes, and then by how many it changes

pub AmendmentOrder is Json
pub AmendmentOrder is Row

// Returns every open proposal. Each comes after what it depends on, and then after its amendments.
pub fn remaining(agenda: Agenda, rule: AmendmentOrder) -> List<Number> {
  var walk = Walk.new(agenda, rule)
  for motion in open_amendments(agenda, none) { walk.visit(motion) }
  walk.order
}

// Returns a dependency of a new proposal that can't be voted on until that proposal's parent has
// been. The parent has to wait for its new amendment, so none of them could ever be put to a vote.
pub fn circular_dependency(agenda: Agenda, proposal: Proposal) -> Number? {
  parent = try proposal.parent()
  var walk = Walk.new(agenda, :as_submitted)
  for needed in proposal.depends_on {
    walk.visit(deciding_vote(agenda, proposal, needed) else continue)
    if walk.seen.has(parent) { return needed }
  }

  none
}

// A depth-first walk, which lists a proposal after all that it waits for.
type Walk {
  agenda: read Agenda,
  rule: AmendmentOrder,
  seen: Set<Number> = Set(),
  order: List<Number> = [],
}

fn Walk.new(agenda: Agenda, rule: AmendmentOrder) -> Walk { Walk { agenda, rule } }

// allow(may-not-terminate): a proposal is visited once, so this goes no deeper than a meeting's quota
fn Walk.visit(edit self, number: Number) {
  if @seen.has(number) { return }
  @seen.add(number)

  // Dependencies go first, so that the room doesn't polish a proposal that's about to fall.
  proposal = @agenda.proposal(number)
  for needed in proposal.depends_on.sorted() {
    @visit(deciding_vote(@agenda, proposal, needed) else continue)
  }

  for amendment in arranged(@agenda, open_amendments(@agenda, number), @rule) { @visit(amendment) }
  @order.push(number)
}

// Returns the open proposal whose vote would bring `needed` into the text that `dependent` amends.
// That's the highest one, from `needed` up, that isn't also above `dependent`.
fn deciding_vote(agenda: Agenda, dependent: Proposal, needed: Number) -> Number? {
  levels = agenda.levels(needed)
  highest = try levels.first_where(level => not dependent.ancestors.has(level))
  if agenda.is_open(highest) { highest } else { none }
}

// With no parent, these are the open motions.
fn open_amendments(agenda: Agenda, parent: Number?) -> List<Number> {
  agenda.numbers()
    .filter(number => agenda.is_open(number) and agenda.proposal(number).parent() == parent)
}

// An amendment is ranked as it was submitted, so amending it doesn't move it. The sorts are stable,
// so a tie goes to the earlier one.
fn arranged(agenda: Agenda, amendments: [Number], rule: AmendmentOrder) -> List<Number> {
  match rule {
    :as_submitted => copy amendments
    :latest_first => amendments.reversed()
    :by_clause => amendments.sorted_by(number => first_clause(agenda.proposal(number)))
    :furthest_first => amendments.sorted_by(number => {
      changes = agenda.proposal(number).changes
      (-changes.count((_, change) => change is :remove), -changes.size)
    })
  }
}

fn first_clause(amendment: Proposal) -> (Int, Text) {
  amendment.changes.map((clause, _) => clauses.position(clause)).min()
    else panic("an amendment has at least one change")
}
