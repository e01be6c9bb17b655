// How much a meeting may hold. Each request loads its whole meeting, so these bound its work.
import error
import ./agenda { Agenda, Proposal }

const max_proposals = 1_000
const max_bytes = 2_000_000
pub const max_annulments = 100

// A motion may be amended this many levels down.
const max_depth = 10

// One member may use this fraction of a meeting, so that nobody can crowd out the others.
const shares = 4

// What a change or a link counts for, besides any text.
const bytes_per_item = 200

// A request has room for a member's whole share, even if its JSON writes each byte as a six-byte
// escape. What each item counts for covers the names and punctuation.
pub const max_body = 6 * max_bytes / shares

pub fn check(agenda: Agenda, new: Proposal) {
  if new.ancestors.size > max_depth {
    fail error.conflict("amendments go at most {max_depth} levels deep", code: "too_deep")
  }

  own = agenda.proposals.filter(proposal => proposal.mover == new.mover)
  if not fits(own, new, max_proposals / shares, max_bytes / shares) {
    fail error.conflict("that's more than one member may submit to a meeting", code: "over_quota")
  }

  if not fits(agenda.proposals, new, max_proposals, max_bytes) {
    fail error.conflict("that's more than a meeting can hold", code: "meeting_full")
  }
}

fn fits(proposals: [Proposal], new: Proposal, count: Int, bytes: Int) -> Bool {
  proposals.size < count and proposals.sum(size) + size(new) <= bytes
}

fn size(proposal: Proposal) -> Int {
  items = proposal.changes.size + proposal.depends_on.size + proposal.conflicts_with.size
  text = proposal.changes.map((_, change) => change.wording()?.size else 0).sum()
  proposal.title.size + items * bytes_per_item + text
}
