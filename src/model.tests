// A plain model of a meeting, as a clerk would keep it on paper: a carried amendment is pasted into
// its parent, and the papers are then looked through until nothing more falls. To annul a step,
// the clerk starts again with clean papers, and copies out the other results.
import random { Rng }
import ./agenda { Number, Proposal, Status }
import ./drafts { draft }
import ./voting_order { AmendmentOrder }

pub data Paper {
  submitted: Proposal,
  parent: Int?,
  edits: Map<Text, Text?>,  // None strikes a clause out.
  changing: List<Text>,     // the clauses that it still counts as changing, of those that it names
  pasted_in: List<Int>,     // its own number too
  needs: List<Int>,
  excludes: List<Int>,
  status: Status = :open,
}

// A vote or a withdrawal, with what it did to each paper that it settled, and the clauses that it
// altered.
pub data Step {
  decided: Int,
  results: Map<Int, Status>,
  altered: List<Text>,
  is_annulled: Bool = false,
}

pub fn Step.is_vote(self) -> Bool { @results[@decided] != :withdrawn }

pub data Desk { papers: Map<Int, Paper> = Map(), steps: List<Step> = [], marks: List<Int> = [] }

pub fn Desk.submit(edit self, proposal: Proposal) {
  number = @papers.size + 1
  var edits = Map<Text, Text?>()
  for clause, change in proposal.changes {
    edits[clause] = match change {
      :add(text) | :replace(text) => some(copy text)
      :remove => none
    }
  }

  @papers[number] = Paper {
    submitted: proposal,
    parent: proposal.ancestors.last(),
    changing: edits.keys(),
    edits,
    pasted_in: [number],
    needs: proposal.depends_on.map(other => Int(other)),
    excludes: proposal.conflicts_with.map(other => Int(other)),
  }
}

pub fn Desk.carry(edit self, number: Int) {
  (open, altered) = (@open_papers(), @altered_by(number))
  @paste_in(number, altered)
  for other in @open_papers() {
    if @beats(number, other) { @papers[other].status = :fell }
  }

  @clear_out()
  @write_down(number, open, altered)
}

fn Desk.write_down(edit self, decided: Int, were_open: [Int], altered: [Text] = []) {
  settled = were_open.filter(number => @papers[number].status != :open)
  @steps.push(Step {
    decided,
    altered,
    results: Map.of(settled, number => (number, @papers[number].status)),
  })
}

fn Desk.paste_in(edit self, number: Int, altered: [Text]) {
  @papers[number].status = :carried
  if @papers[number].parent is not none {
    @papers[number].edits.retain((clause, _) => altered.has(clause))
    for part in copy @papers[number].pasted_in {
      @papers[part].changing.retain(clause => altered.has(clause))
    }
  }

  winner = copy @papers[number]
  if winner.parent is some(parent) {
    for clause, text in winner.edits { @papers[parent].edits[clause] = text }
    @papers[parent].pasted_in.extend(winner.pasted_in)
  }
}

// The clauses that would read differently if this paper were pasted in.
pub fn Desk.altered_by(self, number: Int) -> List<Text> {
  before = if @papers[number].parent is some(parent) { @text(parent) } else { Map<Text, Text>() }
  after = @text(number)
  clauses_in_order.filter(clause => before.get(clause) != after.get(clause))
}

// Whether one paper has been carried into a text that the other amends, and leaves no room for it.
fn Desk.beats(self, number: Int, other: Int) -> Bool {
  winner = @papers[number]
  overlaps =
    winner.parent is not none and winner.edits.any((clause, _) => @papers[other].edits.has(clause))
  winner.status == :carried
    and @is_under(other, winner.parent)
    and (overlaps or @excludes(number, other) or @excludes(other, number))
}

pub fn Desk.defeat(edit self, number: Int, status: Status) {
  open = @open_papers()
  @papers[number].status = status
  @clear_out()
  @write_down(number, open)
}

fn Desk.clear_out(edit self) {
  while @papers.keys().first_where(number => @is_pointless(number)) is some(number) {
    @papers[number].status = :fell
  }
}

fn Desk.is_pointless(self, number: Int) -> Bool {
  paper = @papers[number]
  paper.status == :open and (@is_in_bin(number) or paper.needs.any(other => @is_in_bin(other)))
}

fn Desk.is_in_bin(self, number: Int) -> Bool {
  @papers[number].status is :rejected | :withdrawn | :fell
    or (@papers[number].parent is some(parent) and @is_in_bin(parent))
}

// Everything is under none, which stands for the meeting.
fn Desk.is_under(self, number: Int, above: Int?) -> Bool {
  parent = @papers[number].parent
  parent == above or (parent is some(next) and @is_under(next, above))
}

fn Desk.excludes(self, a: Int, b: Int) -> Bool {
  @papers[a].pasted_in.any(
    part => @papers[part].excludes.any(other => @papers[b].pasted_in.has(other))
  )
}

// The motion's clauses with this paper's edits, and those of the papers above it.
pub fn Desk.text(self, number: Int) -> Map<Text, Text> {
  paper = @papers[number]
  var text = if paper.parent is some(parent) { @text(parent) } else { Map<Text, Text>() }
  for clause, words in paper.edits {
    if words is some(new) { text[clause] = new } else { _ = text.swap_remove(clause) }
  }

  text
}

// ## The order of votes

// Writes the papers out by the council's rule, and keeps striking off the first that isn't waiting.
pub fn Desk.order(self, rule: AmendmentOrder) -> List<Int> {
  var left = @by_the_rule(none, rule), order = List<Int>()
  while left.first_where(number => not @is_waiting(number, left)) is some(next) {
    order.push(next)
    left.retain(number => number != next)
  }

  order
}

pub fn Desk.open_papers(self) -> List<Int> {
  @papers.keys().filter(number => @papers[number].status == :open)
}

// The open papers under this one, as they'd be taken if none had a dependency.
fn Desk.by_the_rule(self, parent: Int?, rule: AmendmentOrder) -> List<Int> {
  var papers = @open_papers().filter(number => @papers[number].parent == parent)
  if parent is not none { papers.sort_with((a, b) => @goes_first(a, b, rule)) }
  papers.flat_map(number => @by_the_rule(number, rule) + [number])
}

fn Desk.is_waiting(self, number: Int, left: [Int]) -> Bool {
  @has_amendment(number, left) or @stack(number).any(level => @lacks_dependency(level, left))
}

fn Desk.has_amendment(self, number: Int, left: [Int]) -> Bool {
  left.any(other => @papers[other].parent == number)
}

fn Desk.lacks_dependency(self, number: Int, left: [Int]) -> Bool {
  @papers[number].needs.any(needed => @bundle_of(needed, number) is some(it) and left.has(it))
}

// The paper that would be pasted, with `needed` in it, into the text that `dependent` amends.
fn Desk.bundle_of(self, needed: Int, dependent: Int) -> Int? {
  if @is_under(dependent, needed) { return none }
  parent = @papers[needed].parent else return needed
  @bundle_of(parent, dependent) else needed
}

fn Desk.goes_first(self, a: Int, b: Int, rule: AmendmentOrder) -> Bool {
  (first, second) = (@papers[a].submitted, @papers[b].submitted)
  match rule {
    :as_submitted => a < b
    :latest_first => a > b
    :by_clause => (first_place(first), a) < (first_place(second), b)
    :furthest_first =>
      (removals(first), first.changes.size, b) > (removals(second), second.changes.size, a)
  }
}

fn removals(proposal: Proposal) -> Int { proposal.changes.values().count(it => it is :remove) }

// Every clause number that the random meetings use, as they're read.
pub const clauses_in_order: List<Text> = ["1", "2", "2A", "3", "4", "10"]

fn first_place(proposal: Proposal) -> Int {
  clauses_in_order.find_where(clause => proposal.changes.has(clause)) else panic("a known clause")
}

// ## What's refused

// Returns each code that a new proposal could be refused with.
pub fn Desk.objections(self, proposal: Proposal, rule: AmendmentOrder) -> Set<Text> {
  if (proposal.depends_on + proposal.conflicts_with).any(other => not @papers.has(other)) {
    return Set.of(["unknown_proposal"])
  }

  var trial = copy self
  trial.submit(proposal)
  new = trial.papers.size
  paper = trial.papers[new]
  text = if paper.parent is some(parent) { @text(parent) } else { Map<Text, Text>() }
  checks = [
    ("too_deep", trial.stack(new).size > 11),
    ("settled", paper.parent is some(parent) and @papers[parent].status != :open),
    ("dependency_lost", paper.needs.any(other => @is_in_bin(other))),
    ("rival_carried", @papers.keys().any(other => trial.beats(other, new))),
    ("clause_exists", paper.edits.any((clause, _) => paper.adds(clause) and text.has(clause))),
    (
      "clause_missing",
      paper.edits.any((clause, _) => not (paper.adds(clause) or text.has(clause))),
    ),
    ("clause_taken", @papers.keys().any(other => trial.takes_number_of(new, other))),
    ("conflicts_with_parent", paper.excludes.any(other => trial.is_under(new, other))),
    ("depends_on_rival", paper.needs.any(other => trial.are_at_odds(new, other))),
    ("circular_dependency", trial.gets_stuck()),
  ]
  codes = Set.of(checks.filter(it => it.1).map(it => copy it.0))
  if codes.is_empty() and paper.parent is some(parent) {
    order = @order(rule)
    after_parent = order[(order.find(parent) else panic("it's open")) + 1..]
    if trial.lacks_dependency(new, after_parent) { return Set.of(["dependency_too_late"]) }
    if trial.overtaken_by(new, after_parent) is not none { return Set.of(["jumps_queue"]) }
  }

  codes
}

fn Paper.adds(self, clause: Str) -> Bool {
  @changing.has(clause)
    and @submitted.changes.any((number, change) => number == clause and change is :add(_))
}

// The paper, and then each one above it.
fn Desk.stack(self, number: Int) -> List<Int> {
  parent = @papers[number].parent else return [number]
  [number] + @stack(parent)
}

fn Desk.share_a_motion(self, a: Int, b: Int) -> Bool { @stack(a).last() == @stack(b).last() }

fn Desk.takes_number_of(self, new: Int, other: Int) -> Bool {
  @share_a_motion(new, other)
    and not (@is_in_bin(other) or @is_under(new, other) or @papers[new].excludes.has(other))
    and clauses_in_order.any(clause => @papers[new].adds(clause) and @papers[other].adds(clause))
}

// Whether, by their own changes, one of these or a paper above it is a rival of the other or of a
// paper above that.
fn Desk.are_at_odds(self, a: Int, b: Int) -> Bool {
  ours = @stack(a).filter(number => not @stack(b).has(number))
  theirs = @stack(b).filter(number => not @stack(a).has(number))
  ours.any(one => theirs.any(other => @are_rivals(one, other)))
}

fn Desk.are_rivals(self, a: Int, b: Int) -> Bool {
  (first, second) = (@papers[a].changing, @papers[b].changing)
  overlap = @share_a_motion(a, b) and first.any(clause => second.has(clause))
  (overlap or @papers[a].excludes.has(b) or @papers[b].excludes.has(a))
    and not (@is_under(a, b) or @is_under(b, a))
}

// The first of these amendments whose rival would be new in the stack that the paper joins.
fn Desk.overtaken_by(self, new: Int, later: [Int]) -> Int? {
  later.first_where(other => {
    @share_a_motion(new, other) and @stack(new).filter(level => @are_rivals(level, other)) == [new]
  })
}

// The amendment that a proposal which jumps the queue is refused over.
pub fn Desk.named_in_refusal(self, proposal: Proposal, rule: AmendmentOrder) -> Int {
  var trial = copy self
  trial.submit(proposal)
  order = @order(rule)
  at = order.find_where(number => proposal.parent() == number) else panic("its parent is open")
  trial.overtaken_by(trial.papers.size, order[at + 1..]) else panic("it jumps the queue")
}

// Whether some papers are never reached, in whatever order the votes are taken.
pub fn Desk.gets_stuck(self) -> Bool {
  var left = @open_papers()
  while left.first_where(it => not (@has_amendment(it, left) or @lacks_dependency(it, left)))
      is some(next) {
    left.retain(number => number != next)
  }

  not left.is_empty()
}

// ## Annulling a step

// Returns whether each vote that stands still alters the clauses that it did.
pub fn Desk.annul(edit self, step: Int) -> Bool {
  @steps[step - 1].is_annulled = true
  submitted = @papers.values().map(paper => copy paper.submitted)
  @papers = Map()
  for proposal in submitted { @submit(proposal) }
  var alters_the_same = true
  for it in @steps.filter(it => not it.is_annulled) {
    if it.results[it.decided] == :carried {
      if @altered_by(it.decided) != it.altered { alters_the_same = false }
      @paste_in(it.decided, it.altered)
    }

    for number, status in it.results { @papers[number].status = status }
  }

  alters_the_same
}

// The steps that the public is shown with a settled motion.
pub fn Desk.history(self, motion: Int) -> List<Int> {
  List.filled_by(@steps.size, at => at + 1).filter(step => {
    settled = @steps[step - 1].results.keys()
    settled.any(number => @stack(number).has(motion))
      and settled.all(number => @papers[number].status != :open)
  })
}

// It's for runs in which no question is taken back.
pub fn Desk.putting(self, number: Int) -> Int {
  1 + @steps.count(it => it.is_annulled and it.is_vote() and it.decided == number)
}

// Returns the code that annulling a step is refused with, and how the error begins.
pub fn Desk.objection_to_annulling(self, step: Int) -> (Text, Text)? {
  if @steps[step - 1].is_annulled { return ("already_annulled", "") }
  var trial = copy self
  _ = trial.annul(step)
  for later in reverse step + 1..=@steps.size {
    it = @steps[later - 1]
    if it.is_annulled { continue }
    if @steps[step - 1].results.any((number, _) => trial.is_kept_shut(number, it))
        or (it.is_vote() and not trial.has_what_it_needs(it.decided)) {
      return ("built_on", "step {later} ")
    }
  }

  if trial.gets_stuck() { ("circular_dependency", "") } else { none }
}

// Whether the step settled a paper above this one, or would have it fall at once.
fn Desk.is_kept_shut(self, number: Int, step: Step) -> Bool {
  needed = @papers[number].needs.flat_map(other => @stack(other))
  @beats(step.decided, number) or step.results.any((other, status) => {
    @is_under(number, other) or (status != :carried and needed.has(other))
  })
}

fn Desk.has_what_it_needs(self, number: Int) -> Bool {
  @papers[number].needs
    .flat_map(needed => @stack(needed))
    .all(level => @papers[level].status == :carried or @is_under(number, level))
}

// ## Withholding a proposal

// Marks a paper or clears its mark, and returns the status that the clerk is answered with.
pub fn Desk.set_mark(edit self, number: Int, is_marked: Bool) -> Int {
  if not @papers.has(number) { return 404 }
  if is_marked and not @may_be_withheld(number) { return 409 }
  @marks.retain(other => other != number)
  if is_marked { @marks.push(number) }
  204
}

fn Desk.may_be_withheld(self, number: Int) -> Bool {
  @papers[number].status is :withdrawn | :fell
    and not @steps.any(step => step.results.get(number) == :carried)
}

pub fn Desk.withheld(self) -> List<Int> {
  @marks.filter(number => @may_be_withheld(number)).sorted()
}

pub fn Desk.is_kept_from_public(self, number: Int) -> Bool {
  @withheld().any(above => @stack(number).has(above))
}

// It's often a motion, and may be no paper at all.
pub fn Desk.random_to_mark(self, edit rng: Rng) -> Int {
  motions = @papers.keys().filter(number => @papers[number].parent is none)
  if rng.below(2) > 0 and rng.choice(motions) is some(motion) { return motion }
  rng.below(@papers.size + 1) + 1
}

// ## Random proposals

fn random_links(edit rng: Rng, count: Size) -> List<Number> {
  if rng.below(100) == 0 { return [count + 1] }
  if count == 0 or rng.below(3) > 0 { return [] }
  List.filled_by(rng.below(2) + 1, _ => rng.below(count) + 1)
}

// It may well break a rule.
pub fn Desk.random_proposal(self, edit rng: Rng) -> Proposal {
  count = @papers.size
  (needs, excludes) = (random_links(edit rng, count), random_links(edit rng, count))
  parents = if rng.below(30) == 0 { @papers.keys() } else { @open_papers() }
  if parents.is_empty() or rng.below(8) == 0 {
    return draft([], "+1=was1 +2=was2 +3=was3 +4=was4", needs, excludes)
  }

  // Many take up a clause of their parent's, and many give a clause the motion's own words.
  parent = parents[rng.below(parents.size)]
  changes = List.filled_by(rng.below(2) + 1, _ => {
    choices = if rng.below(3) == 0 {
      @papers[parent].submitted.changes.map((it, _) => "{it}")
    } else {
      copy clauses_in_order
    }

    clause = choices[rng.below(choices.size)]
    words = if rng.below(2) == 0 { "was{clause}" } else { "by{count}" }
    ["+{clause}={words}", "{clause}={words}", "{clause}={words}", "-{clause}"][rng.below(4)]
  })

  ancestors = @stack(parent).reversed().map(number => Number(number))
  draft(ancestors, changes.join(" "), needs, excludes)
}
