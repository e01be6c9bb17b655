// The order in which the open proposals are voted on.
part voting_order/proofs, voting_order/rules

import json { Json }
import sql { Row }
import ./agenda { Agenda, Number, Proposal, levels_above, within }
import ./clauses

// The council's rule for amendments to the same proposal. Motions go in the order submitted.
pub type AmendmentOrder =
  | as_submitted
  | latest_first
  | by_clause       // by the first clause that each changes
  | furthest_first  // by how many clauses each removes, and then by how many it changes

pub AmendmentOrder is Json
pub AmendmentOrder is Row

// Returns every open proposal. Each comes after what it depends on, and then after its amendments.
pub fn remaining(agenda: Agenda, rule: AmendmentOrder) -> List<Number> {
  claim terminates
  claim if has_no_circle(agenda) { is_voting_order(agenda, result) }
  claim if has_no_circle(agenda) and result.first() is some(next) { agenda.can_be_voted_on(next) }

  Walk.through(agenda, rule).order
}

pub fn has_circle(agenda: Agenda) -> Bool {
  claim result != has_no_circle(agenda)

  Walk.through(agenda, :as_submitted).found_circle
}

// Returns a dependency of a new proposal that can't be voted on until that proposal's parent has
// been. The parent has to wait for its new amendment, so none of them could ever be put to a vote.
pub fn circular_dependency(agenda: Agenda, proposal: Proposal) -> Number? {
  claim if result is none and has_no_circle(agenda) {
    every after: Agenda {
      if is_addition(agenda, proposal, after) { has_no_circle(after) }
    }
  }

  parent = proposal.parent() else {
    prove every after: Agenda {
      if has_no_circle(agenda) and is_addition(agenda, proposal, after) { has_no_circle(after) }
    } by {
      motion_makes_no_circle(agenda, proposal, after)
    }

    return none
  }

  var walk = Walk.new(agenda, :as_submitted)
  for at, needed in proposal.depends_on {
    invariant walk.found_circle
      or has_votes_for(agenda, proposal, proposal.depends_on[..at], walk.order)

    walk.visit(deciding_vote(agenda, proposal, needed) else continue)
    if walk.listed.has(parent) { return needed }
  }

  prove every after: Agenda {
    if has_no_circle(agenda) and is_addition(agenda, proposal, after) { has_no_circle(after) }
  } by {
    amendment_makes_no_circle(agenda, proposal, after, walk.order)
  }

  none
}

// A depth-first walk, which lists a proposal after all that it waits for.
type Walk {
  agenda: read Agenda,
  rule: AmendmentOrder,
  order: List<Number> = [],
  listed: Set<Number> = Set(),  // what's in `order`
  path: List<Number> = [],      // the visits that are under way, each waiting for the next
  found_circle: Bool = false,
}

fn Walk.new(agenda: Agenda, rule: AmendmentOrder) -> Walk { Walk { agenda, rule } }

fn Walk.through(agenda: Agenda, rule: AmendmentOrder) -> Walk {
  claim result.found_circle != has_no_circle(agenda)
  claim result.found_circle or is_voting_order(agenda, result.order)

  var walk = Walk.new(agenda, rule)
  motions = open_amendments(agenda, none)
  for at, motion in motions {
    invariant walk.found_circle or every done in motions[..at] { walk.listed.has(done) }

    walk.visit(motion)
  }

  proof if not walk.found_circle {
    motions_bring_everything(agenda, walk.order)
    order_rules_out_circles(agenda, walk.order)
  }

  walk
}

// allow(deep-input): a proposal is on the path once, so this goes no deeper than a meeting's quota
fn Walk.visit(edit self, number: Number) {
  proved require @is_sound() and is_open(@agenda, number) and leads_to(@agenda, @path, number)
  claim terminates
  decreases @agenda.proposals.size - @path.size
  claim @is_sound() and @goes_on_from(old self)
  claim @found_circle or @listed.has(number)

  if @listed.has(number) { return }
  if @path.has(number) {
    // Each on the path waits for the next, and the last waits for this one.
    prove is_circle(@agenda, @path)
    @found_circle = true
    return
  }

  @path.push(number)
  proof pigeonhole_in_range(@path, it => it, 1, @agenda.proposals.size + 1)
  spec entered = self
  earlier_votes = waits_directly_for(@agenda, number, @rule)
  for at, earlier in earlier_votes {
    invariant @is_sound() and @goes_on_from(entered)
    invariant @found_circle or every done in earlier_votes[..at] { @listed.has(done) }

    @visit(earlier)
  }

  proof if not @found_circle { can_come_next(@agenda, @order, number, earlier_votes) }
  _ = @path.pop()
  @listed.add(number)
  @order.push(number)
}

// Dependencies go first, so that the room doesn't polish a proposal that's about to fall.
fn waits_directly_for(agenda: Agenda, number: Number, rule: AmendmentOrder) -> List<Number> {
  proved require is_open(agenda, number)
  claim every other in result { is_open(agenda, other) and waits_for(agenda, number, other) }
  claim covers_all_waits(agenda, number, result)

  proposal = agenda.proposal(number)
  dependencies =
    proposal.depends_on.sorted().filter_map(needed => deciding_vote(agenda, proposal, needed))
  amendments = arranged(agenda, open_amendments(agenda, number), rule)
  prove every needed in proposal.depends_on {
    if deciding_vote(agenda, proposal, needed) is some(vote) { dependencies.has(vote) }
  }

  prove every at, other in agenda.proposals {
    if is_open(agenda, at + 1) and other.ancestors.has(number) {
      any child in amendments { within(agenda.proposals, at + 1, child) }
    }
  } by {
    depth = proposal.ancestors.size
    child = other.ancestors.get(depth + 1) else at + 1
    prove is_open(agenda, child) and levels_above(agenda.proposals, child).last() == number
    prove amendments.has(child)
  }

  dependencies + amendments
}

// Returns the open proposal whose vote would bring `needed` into the text that `dependent` amends.
// That's the highest one, from `needed` up, that isn't also above `dependent`.
fn deciding_vote(agenda: Agenda, dependent: Proposal, needed: Number) -> Number? {
  claim if result is some(vote) {
    is_open(agenda, vote) and holds_back(agenda, dependent, needed, vote)
  }

  claim every other in 1..agenda.proposals.size + 1 {
    if is_open(agenda, other) and holds_back(agenda, dependent, needed, other) {
      result is some(vote) and within(agenda.proposals, other, vote)
    }
  }

  levels = agenda.levels(needed)
  highest = try levels.first_where(level => not dependent.ancestors.has(level))
  if agenda.is_open(highest) { highest } else { none }
}

// With no parent, these are the open motions.
fn open_amendments(agenda: Agenda, parent: Number?) -> List<Number> {
  claim every number: Number {
    result.has(number)
      == (is_open(agenda, number) and levels_above(agenda.proposals, number).last() == parent)
  }

  agenda.numbers()
    .filter(number => agenda.is_open(number) and agenda.proposal(number).parent() == parent)
}

// An amendment is ranked as it was submitted, so amending it doesn't move it. The sorts are stable,
// so a tie goes to the earlier one.
fn arranged(agenda: Agenda, amendments: [Number], rule: AmendmentOrder) -> List<Number> {
  claim is_permutation(result, amendments)

  match rule {
    :as_submitted => copy amendments
    :latest_first => amendments.reversed()
    :by_clause => amendments.sorted_by(number => first_clause(agenda.proposal(number)))
    :furthest_first => amendments.sorted_by(number => {
      changes = agenda.proposal(number).changes
      (-changes.count((_, change) => change is :remove), -changes.size)
    })
  }
}

fn first_clause(amendment: Proposal) -> (Int, Text) {
  amendment.changes.map((clause, _) => clauses.position(clause)).min()
    else panic("an amendment has at least one change")
}
