// A plain model of a meeting, as a clerk would keep it on paper: a carried amendment is pasted into
// its parent, and the papers are then looked through until nothing more falls.
import ./agenda { Proposal, Status }
import ./voting_order { AmendmentOrder }

pub data Paper {
  submitted: Proposal,
  parent: Int?,
  edits: Map<Text, Text?>,  // None strikes a clause out.
  pasted_in: List<Int>,     // its own number too
  needs: List<Int>,
  excludes: List<Int>,
  status: Status = :open,
}

pub data Desk { papers: Map<Int, Paper> = Map() }

pub fn Desk.submit(edit self, proposal: Proposal) {
  number = @papers.size + 1
  var edits = Map<Text, Text?>()
  for clause, change in proposal.changes {
    edits[clause] = match change {
      :add(text) | :replace(text) => some(copy text)
      :remove => none
    }
  }

  @papers[number] = Paper {
    submitted: proposal,
    parent: proposal.ancestors.last(),
    edits,
    pasted_in: [number],
    needs: proposal.depends_on.map(other => Int(other)),
    excludes: proposal.conflicts_with.map(other => Int(other)),
  }
}

pub fn Desk.carry(edit self, number: Int) {
  @papers[number].status = :carried
  winner = copy @papers[number]
  for other in @papers.keys() {
    if @papers[other].status != :open or not @is_under(other, winner.parent) { continue }
    overlaps = winner.parent is not none
      and winner.edits.any((clause, _) => @papers[other].edits.has(clause))
    if overlaps or @excludes(number, other) or @excludes(other, number) {
      @papers[other].status = :fell
    }
  }

  if winner.parent is some(parent) {
    for clause, text in winner.edits { @papers[parent].edits[clause] = text }
    @papers[parent].pasted_in.extend(winner.pasted_in)
  }

  @clear_out()
}

pub fn Desk.defeat(edit self, number: Int, status: Status) {
  @papers[number].status = status
  @clear_out()
}

pub fn Desk.clear_out(edit self) {
  while @papers.keys().first_where(number => @is_pointless(number)) is some(number) {
    @papers[number].status = :fell
  }
}

fn Desk.is_pointless(self, number: Int) -> Bool {
  paper = @papers[number]
  paper.status == :open and (@is_in_bin(number) or paper.needs.any(other => @is_in_bin(other)))
}

fn Desk.is_in_bin(self, number: Int) -> Bool {
  @papers[number].status is :rejected | :withdrawn | :fell
    or (@papers[number].parent is some(parent) and @is_in_bin(parent))
}

// Everything is under none, which stands for the meeting.
fn Desk.is_under(self, number: Int, above: Int?) -> Bool {
  parent = @papers[number].parent
  parent == above or (parent is some(next) and @is_under(next, above))
}

fn Desk.excludes(self, a: Int, b: Int) -> Bool {
  @papers[a].pasted_in.any(
    part => @papers[part].excludes.any(other => @papers[b].pasted_in.has(other))
  )
}

// The motion's clauses with this paper's edits, and those of the papers above it.
pub fn Desk.text(self, number: Int) -> Map<Text, Text> {
  paper = @papers[number]
  var text = if paper.parent is some(parent) { @text(parent) } else { Map<Text, Text>() }
  for clause, words in paper.edits {
    if words is some(new) { text[clause] = new } else { _ = text.swap_remove(clause) }
  }

  text
}

// ## The order of votes

// Strikes one paper after another off the list. Each time, the clerk starts again at the first
// motion, and follows what each paper waits for until one waits for nothing.
pub fn Desk.order(self, rule: AmendmentOrder) -> List<Int> {
  var left = @open_papers(), order = List<Int>()
  while left.first_where(number => @papers[number].parent is none) is some(motion) {
    var next = motion
    while @waits_for(next, left, rule) is some(other) { next = other }
    order.push(next)
    left.retain(number => number != next)
  }

  order
}

pub fn Desk.open_papers(self) -> List<Int> {
  @papers.keys().filter(number => @papers[number].status == :open)
}

// Of the papers that are `left`, the first that has to be settled before this one.
fn Desk.waits_for(self, number: Int, left: [Int], rule: AmendmentOrder) -> Int? {
  for needed in @papers[number].needs.sorted() {
    if @bundle_of(needed, number) is some(bundle) and left.has(bundle) { return bundle }
  }

  amendments = left.filter(other => @papers[other].parent == number)
  amendments.first_where(a => amendments.all(b => a == b or @goes_first(a, b, rule)))
}

// The paper that would be pasted, with `needed` in it, into the text that `dependent` amends.
fn Desk.bundle_of(self, needed: Int, dependent: Int) -> Int? {
  if @is_under(dependent, needed) { return none }
  parent = @papers[needed].parent else return needed
  @bundle_of(parent, dependent) else needed
}

fn Desk.goes_first(self, a: Int, b: Int, rule: AmendmentOrder) -> Bool {
  (first, second) = (@papers[a].submitted, @papers[b].submitted)
  match rule {
    :as_submitted => a < b
    :latest_first => a > b
    :by_clause => (first_place(first), a) < (first_place(second), b)
    :furthest_first =>
      (removals(first), first.changes.size, b) > (removals(second), second.changes.size, a)
  }
}

fn removals(proposal: Proposal) -> Int { proposal.changes.values().count(it => it is :remove) }

// Every clause number that the random meetings use, as they're read.
pub const clauses_in_order: List<Text> = ["1", "2", "2A", "3", "4", "10"]

fn first_place(proposal: Proposal) -> Int {
  clauses_in_order.find_where(clause => proposal.changes.has(clause)) else panic("a known clause")
}
