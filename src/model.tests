// A plain model of a meeting, as a clerk would keep it on paper: a carried amendment is pasted into
// its parent, and the papers are then looked through until nothing more falls.
import ./agenda { Proposal }

pub type State = open | carried | defeated

pub data Paper {
  parent: Int?,
  edits: Map<Text, Text?>,  // None strikes a clause out.
  pasted_in: List<Int>,     // its own number too
  needs: List<Int>,
  excludes: List<Int>,
  state: State = :open,
}

pub data Desk { papers: Map<Int, Paper> = Map() }

pub fn Desk.submit(edit self, proposal: Proposal) {
  number = @papers.size + 1
  var edits = Map<Text, Text?>()
  for clause, change in proposal.changes {
    edits[clause] = match change {
      :add(text) | :replace(text) => some(copy text)
      :remove => none
    }
  }

  @papers[number] = Paper {
    parent: proposal.ancestors.last(),
    edits,
    pasted_in: [number],
    needs: proposal.depends_on.map(other => Int(other)),
    excludes: proposal.conflicts_with.map(other => Int(other)),
  }
}

pub fn Desk.carry(edit self, number: Int) {
  @papers[number].state = :carried
  winner = copy @papers[number]
  for other in @papers.keys() {
    if @papers[other].state != :open or not @is_under(other, winner.parent) { continue }
    overlaps = winner.parent is not none
      and winner.edits.any((clause, _) => @papers[other].edits.has(clause))
    if overlaps or @excludes(number, other) or @excludes(other, number) {
      @papers[other].state = :defeated
    }
  }

  if winner.parent is some(parent) {
    for clause, text in winner.edits { @papers[parent].edits[clause] = text }
    @papers[parent].pasted_in.extend(winner.pasted_in)
  }

  @clear_out()
}

pub fn Desk.defeat(edit self, number: Int) {
  @papers[number].state = :defeated
  @clear_out()
}

pub fn Desk.clear_out(edit self) {
  while @papers.keys().first_where(number => @is_pointless(number)) is some(number) {
    @papers[number].state = :defeated
  }
}

fn Desk.is_pointless(self, number: Int) -> Bool {
  paper = @papers[number]
  paper.state == :open and (@is_in_bin(number) or paper.needs.any(other => @is_in_bin(other)))
}

fn Desk.is_in_bin(self, number: Int) -> Bool {
  @papers[number].state == :defeated
    or (@papers[number].parent is some(parent) and @is_in_bin(parent))
}

// Everything is under none, which stands for the meeting.
fn Desk.is_under(self, number: Int, above: Int?) -> Bool {
  parent = @papers[number].parent
  parent == above or (parent is some(next) and @is_under(next, above))
}

fn Desk.excludes(self, a: Int, b: Int) -> Bool {
  @papers[a].pasted_in.any(
    part => @papers[part].excludes.any(other => @papers[b].pasted_in.has(other))
  )
}

// The motion's clauses with this paper's edits, and those of the papers above it.
pub fn Desk.text(self, number: Int) -> Map<Text, Text> {
  paper = @papers[number]
  var text = if paper.parent is some(parent) { @text(parent) } else { Map<Text, Text>() }
  for clause, words in paper.edits {
    if words is some(new) { text[clause] = new } else { _ = text.swap_remove(clause) }
  }

  text
}
