"""Writes a large meeting straight to the database, since its requests would take minutes."""
import os
import subprocess

from council import adding, replacing

# The limits in src/quotas.stet. An item is a change or a link, and counts besides any text.
MAX_PROPOSALS = 1_000
MAX_BYTES = 2_000_000
BYTES_PER_ITEM = 200
MEMBERS_PROPOSALS = MAX_PROPOSALS // 4
MEMBERS_BYTES = MAX_BYTES // 4

TITLE = "A"


def size(changes, conflicts_with):
    """What a proposal counts for, in bytes."""
    items = len(changes) + len(conflicts_with)
    return len(TITLE) + items * BYTES_PER_ITEM + sum(len(change["text"]) for change in changes)


def array(items):
    return "{" + ",".join(map(str, items)) + "}"


class StoredMeeting:
    """It begins with motion 1, which has 500 clauses that say "x", and motion 2, which is withdrawn."""

    def __init__(self):
        self.proposals, self.results = [], []
        self.add(None, adding(range(1, 501), "x"))
        self.settle(self.add(None, adding([1], "x")), "withdrawn")

    def add(self, parent, changes, conflicts_with=()):
        self.proposals.append((parent, changes, conflicts_with))
        return len(self.proposals)

    def settle(self, number, status, spared=()):
        """Nothing may fall by it."""
        self.results.append((number, status, spared))

    def add_carried_pair(self, parent, clauses, conflicts_with):
        """The second amends the first, and gives the clauses back their words."""
        first = self.add(parent, replacing(clauses, "y"))
        self.settle(self.add(first, replacing(clauses, "x"), conflicts_with), "carried")
        self.settle(first, "carried", spared=clauses)

    def store(self, clerk, movers):
        """Returns the new meeting's path. `movers` are the ids of the members who share its proposals."""
        path = clerk.new_meeting()
        meeting = path.removeprefix("/meetings/")
        proposals, clause_changes, used = [], [], {mover: [] for mover in movers}
        for number, (parent, changes, conflicts_with) in enumerate(self.proposals, 1):
            mover = min(movers, key=lambda it: (len(used[it]) == MEMBERS_PROPOSALS, sum(used[it])))
            used[mover].append(size(changes, conflicts_with))
            proposals.append((number, parent or r"\N", TITLE, mover, array([]), array(conflicts_with)))
            clause_changes += [(number, it["action"], it["clause"], it["text"]) for it in changes]

        # The service would have accepted that much.
        assert len(proposals) <= MAX_PROPOSALS and sum(map(sum, used.values())) <= MAX_BYTES
        assert all(len(sizes) <= MEMBERS_PROPOSALS and sum(sizes) <= MEMBERS_BYTES for sizes in used.values())

        steps = list(enumerate(self.results, 1))
        script = ""
        for table, columns, rows in [
            ("proposal", "number, parent, title, mover, depends_on, conflicts_with", proposals),
            ("clause_change", "proposal, action, clause, text", clause_changes),
            ("minute", "step, recorded_by, at", [(step, 1, "now") for step, _ in steps]),
            ("fate", "step, proposal, status, spared", [(step, *it[:2], array(it[2])) for step, it in steps]),
        ]:
            lines = "".join("\t".join(map(str, (meeting, *row))) + "\n" for row in rows)
            script += f"copy {table} (meeting_id, {columns}) from stdin;\n{lines}\\.\n"
        command = ["psql", "-X", "-q", "-v", "ON_ERROR_STOP=1", "-f", "-", os.environ["DATABASE_URL"]]
        subprocess.run(command, input=script, text=True, check=True)
        return path
