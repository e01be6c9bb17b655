// The order in which the open proposals are voted on.
part voting_order/keeping, voting_order/proofs, voting_order/rules

import json { Json }
import sql { Row }
import ./agenda { Agenda, Number, Proposal, levels_above, within }
import ./clauses

// The council's rule for amendments to the same proposal. Motions go in the order submitted.
pub type AmendmentOrder =
  | as_submitted
  | latest_first
  | by_clause       // by the first clause that each changes
  | furthest_first  // by how many clauses each removes, and then by how many it changes

pub AmendmentOrder is Json
pub AmendmentOrder is Row

// Returns every open proposal, in the council's order except where one has to wait.
pub fn remaining(agenda: Agenda, rule: AmendmentOrder) -> List<Number> {
  claim terminates
  claim if has_no_circle(agenda) { is_voting_order(agenda, result) }
  claim if has_no_circle(agenda) and result.first() is some(next) { agenda.can_be_voted_on(next) }
  claim if ranks_of(agenda, rule) returns ranks { takes_turns(agenda, ranks, result) }

  votes = by_the_rule(agenda, ranks_of(agenda, rule))
  order = in_turn(agenda, votes)
  proof only_a_circle_is_left_out(agenda, votes, order)
  order
}

pub fn has_circle(agenda: Agenda) -> Bool {
  claim result != has_no_circle(agenda)

  open = open_proposals(agenda)
  order = in_turn(agenda, open)
  proof only_a_circle_is_left_out(agenda, open, order)
  proof if is_voting_order(agenda, order) { order_rules_out_circles(agenda, order) }
  open.any(number => not order.has(number))
}

// ## A new amendment's dependencies

// Returns one that wouldn't be met until after the vote on the amendment's parent. The parent has
// to wait for its new amendment, so it would lose its place.
pub fn late_dependency(agenda: Agenda, rule: AmendmentOrder, proposal: Proposal) -> Number? {
  claim if result is none and has_no_circle(agenda) { is_in_time(agenda, proposal) }
  claim if has_no_circle(agenda) and remaining(agenda, rule) returns listed {
    (result is none) == is_met_before_parent(agenda, proposal, listed)
  }

  if proposal.depends_on.is_empty() { return none }
  parent = try proposal.parent()
  order = remaining(agenda, rule)
  first_unmet(agenda, proposal, order[..try order.find(parent)])
}

// Returns one that has to wait for the amendment's parent, and so would be late in any order.
pub fn circular_dependency(agenda: Agenda, proposal: Proposal) -> Number? {
  if proposal.depends_on.is_empty() { return none }
  parent = try proposal.parent()
  others = open_proposals(agenda).filter(number => number != parent)
  first_unmet(agenda, proposal, in_turn(agenda, others))
}

// Returns the first dependency that needs some other vote than these.
fn first_unmet(agenda: Agenda, dependent: Proposal, votes: [Number]) -> Number? {
  claim (result is none) == has_votes_for(agenda, dependent, votes)

  dependent.depends_on.first_where(needed => {
    votes_to_meet(agenda, dependent, needed).any(vote => not votes.has(vote))
  })
}

// Returns the open proposals that have to be carried to bring `needed` into the text that
// `dependent` amends.
fn votes_to_meet(agenda: Agenda, dependent: Proposal, needed: Number) -> List<Number> {
  claim every other: Number {
    result.has(other) == (is_open(agenda, other) and holds_back(agenda, dependent, needed, other))
  }

  agenda.levels(needed)
    .filter(level => agenda.is_open(level) and not dependent.ancestors.has(level))
}

// ## Waiting

// Keeps taking the first of `votes` that isn't waiting, and leaves out any that never stops.
fn in_turn(agenda: Agenda, votes: [Number]) -> List<Number> {
  proved require votes.all_distinct(number => number)
    and every number in votes { is_open(agenda, number) }
  claim terminates
  claim can_go_first(agenda, result) and result.all(number => votes.has(number))
  claim takes_the_first(agenda, votes, result)
  claim every number in votes { result.has(number) or is_waiting(agenda, number, result) }

  var waits = Waits.of(agenda), left = copy votes, order = List<Number>()
  while left.find_where(number => not waits.hold(agenda, number)) is some(at) {
    invariant waits.are_left_after(agenda, order) and can_go_first(agenda, order)
    invariant left.all_distinct(number => number)
    invariant every number in left { votes.has(number) and not order.has(number) }
    invariant every number in votes { left.has(number) or order.has(number) }
    invariant every number in order { votes.has(number) }
    invariant every later in 0..left.size {
      every i in 0..later { precedes(votes, left[i], left[later]) }
    }

    invariant takes_the_first(agenda, votes, order)
    decreases left.size

    next = left.remove(at)
    waits.strike_off(agenda, next)
    order.push(next)
  }

  order
}

// Each list has an entry for every proposal.
type Waits {
  amendments: List<Set<Number>>,    // its amendments that are still to be voted on, at any depth
  dependencies: List<Set<Number>>,  // the votes that its dependencies still need
  holds_up: List<Set<Number>>,      // the proposals whose dependencies need its vote
}

fn Waits.of(agenda: Agenda) -> Waits {
  claim result.are_left_after(agenda, [])

  amended = List.filled_by(agenda.proposals.size, at => {
    if agenda.is_open(at + 1) { Set.of(agenda.proposals[at].ancestors) } else { Set<Number>() }
  })

  dependencies = agenda.proposals.map(proposal => votes_needed(agenda, proposal))
  Waits { amendments: inverse(amended), holds_up: inverse(dependencies), dependencies }
}

fn votes_needed(agenda: Agenda, dependent: Proposal) -> Set<Number> {
  claim every other: Number {
    result.has(other) == (is_open(agenda, other) and needs(agenda, dependent, other))
  }

  Set.of(dependent.depends_on.flat_map(needed => votes_to_meet(agenda, dependent, needed)))
}

// Given the proposals that each links to, returns those that link to each.
fn inverse(links: [Set<Number>]) -> List<Set<Number>> {
  claim is_inverse(result, links, links.size)

  var found = List.filled(links.size, Set<Number>())
  for at, targets in links {
    invariant is_inverse(found, links, at)

    spec before = found
    for target in targets {
      invariant found.size == before.size and every i in 0..found.size {
        every other: Number {
          found[i].has(other)
            == (before[i].has(other)
              or (other == at + 1 and targets.has(i + 1) and not _rest.has(i + 1)))
        }
      }

      found[target - 1].add(at + 1)
    }
  }

  found
}

// An amendment also waits for the dependencies of the proposals above it, so that the room doesn't
// polish one that's about to fall.
fn Waits.hold(self, agenda: Agenda, number: Number) -> Bool {
  claim every taken: List<Number> {
    if @are_left_after(agenda, taken) { result == is_waiting(agenda, number, taken) }
  }

  not @amendments[number - 1].is_empty()
    or not @dependencies[number - 1].is_empty()
    or agenda.proposal(number).ancestors.any(above => not @dependencies[above - 1].is_empty())
}

fn Waits.strike_off(edit self, agenda: Agenda, vote: Number) {
  claim every taken: List<Number> {
    if (old self).are_left_after(agenda, taken) { @are_left_after(agenda, taken + [vote]) }
  }

  remove_from(edit @amendments, agenda.proposal(vote).ancestors, vote)
  remove_from(edit @dependencies, @holds_up[vote - 1].keys(), vote)
}

fn remove_from(edit sets: List<Set<Number>>, owners: [Number], vote: Number) {
  claim sets.size == (old sets).size and every at, was in old sets {
    every other: Number {
      sets[at].has(other) == (was.has(other) and not (other == vote and owners.has(at + 1)))
    }
  }

  for owner in owners { sets[owner - 1].swap_remove(vote) }
}

// ## The council's rule

fn open_proposals(agenda: Agenda) -> List<Number> {
  claim lists_the_open(agenda, result)

  agenda.numbers().filter(number => agenda.is_open(number))
}

// Returns the open proposals in the order that they'd have with no dependencies.
fn by_the_rule(agenda: Agenda, ranks: [Rank]) -> List<Number> {
  require ranks.size == agenda.proposals.size
  claim lists_the_open(agenda, result)
  claim every later in 0..result.size {
    every at in 0..later { goes_before(agenda, ranks, result[at], result[later]) }
  }

  keys = List.filled_by(ranks.size, at => sort_key(agenda, ranks, at + 1))
  var open = open_proposals(agenda)
  prove is_strict_weak_order(open, (a, b) => keys[a - 1] < keys[b - 1])
  open.sort_with((a, b) => keys[a - 1] < keys[b - 1])
  prove every later in 0..open.size {
    every at in 0..later { goes_before(agenda, ranks, open[at], open[later]) }
  } by {
    prove not (keys[open[later] - 1] < keys[open[at] - 1])
    rule_is_a_total_order(agenda, ranks, open[at], open[later], open[at])
  }

  open
}

// The ranks of its levels, and then one that puts it after its own amendments.
fn sort_key(agenda: Agenda, ranks: [Rank], number: Number) -> List<Rank> {
  claim result == place(agenda, ranks, number)

  agenda.levels(number).map(level => ranks[level - 1]) + [Rank { is_last: true, number }]
}

// Of two motions, or two amendments to the same proposal, the one with the lower rank goes first.
// The fields are compared in order, so a tie goes to the earlier proposal.
data Rank is Ordered {
  is_last: Bool = false,
  weight: (Int, Int) = (0, 0),
  clause: (Int, Text) = (0, ""),
  number: Int,
}

fn ranks_of(agenda: Agenda, rule: AmendmentOrder) -> List<Rank> {
  claim result.size == agenda.proposals.size
  claim every at, proposal in agenda.proposals { result[at] == rank(proposal, at + 1, rule) }

  List.filled_by(agenda.proposals.size, at => rank(agenda.proposals[at], at + 1, rule))
}

// An amendment is ranked as it was submitted, so amending it doesn't move it.
fn rank(proposal: Proposal, number: Number, rule: AmendmentOrder) -> Rank {
  if proposal.ancestors.is_empty() { return Rank { number } }
  match rule {
    :as_submitted => Rank { number }
    :latest_first => Rank { number: -number }
    :by_clause => Rank { clause: first_clause(proposal), number }
    :furthest_first => {
      removals = proposal.changes.count((_, change) => change is :remove)
      Rank { weight: (-removals, -proposal.changes.size), number }
    }
  }
}

fn first_clause(amendment: Proposal) -> (Int, Text) {
  amendment.changes.map((clause, _) => clauses.position(clause)).min()
    else panic("an amendment has at least one change")
}
