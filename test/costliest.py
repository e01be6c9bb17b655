#!/usr/bin/env python3
"""Runs the meetings that cost most to their end. A request gets 500 if it needs too much CPU time."""
import random
import sys

from council import adding, amendment, public, replacing, server
from stored import BYTES_PER_ITEM, MAX_BYTES, MAX_PROPOSALS, StoredMeeting

# What a full meeting's two branches may share. It leaves room for the two motions, for the amendment
# that's sent afterwards, and for one more.
BRANCH_PROPOSALS = MAX_PROPOSALS - 4

# A change has one letter of text. The two motions take 501 items, and that last amendment takes 490
# changes and 100 links. What's left is rounded down to a hundred, which leaves room for the titles.
BRANCH_ITEMS = (MAX_BYTES // (BYTES_PER_ITEM + 1) - 501 - (490 + 100)) // 100 * 100


def pairs_under_wide_amendments(depth, pairs):
    """slow/most_spared.py builds the same meetings by requests."""
    stored, levels = StoredMeeting(), [1]
    for _ in range(depth):
        levels.append(stored.add(levels[-1], replacing(range(1, 491), "x")))
    for _ in range(pairs):
        stored.add_carried_pair(levels[-1], range(497, 501), conflicts_with=[2])

    meeting = stored.store(clerk, movers)
    for number in reversed(levels):
        assert clerk.vote(meeting, number, "carried")["fell"] == []
    assert [clause["text"] for clause in public.call("GET", f"{meeting}/motions/1")["final_text"]] == ["x"] * 500
    assert [motion["status"] for motion in public.call("GET", meeting)["motions"]] == ["carried", "withdrawn"]
    assert public.call("GET", f"{meeting}/motions/2")["status"] == "withdrawn"


def longest_queue():
    """The widest and deepest amendment is compared with each that's listed after its parent."""
    stored, lowest = StoredMeeting(), 1
    for _ in range(9):
        lowest = stored.add(lowest, replacing(range(1, 500), "y"))
    for _ in range(987):
        stored.add(1, replacing(range(496, 500), "z"))
    last = stored.add(1, replacing([500], "z"))

    amendments = f"{stored.store(clerk, movers)}/proposals/{lowest}/amendments"
    status, refusal = member.send("POST", amendments, amendment(replacing(range(1, 501), "x")))
    assert (status, refusal["code"]) == (409, "jumps_queue") and f"proposal {last}," in refusal["error"]
    assert member.call("POST", amendments, amendment(replacing(range(1, 500), "x")))["number"] == MAX_PROPOSALS


def add_branch(rng, stored, proposals, items, is_carried):
    """Adds nested amendments to motion 1, and fills the room that's left with amendments to the
    lowest. No two are rivals once either is carried, so a search for one never ends early. Returns
    the nested ones, from the top."""
    depth = rng.choice([1, 4, 8])
    width = min(490, int(items * rng.choice([0.01, 0.3, 0.6])) // depth)
    levels = []
    for _ in range(depth):
        levels.append(stored.add(levels[-1] if levels else 1, replacing(range(1, width + 1), "x")))

    conflicts_with = [2] * rng.choice([0, 1])
    count = proposals - depth
    each = min(10, (items - depth * width) // count - len(conflicts_with))
    clauses = range(501 - each, 501)
    kind = rng.choice(["pairs", "the same words", "new clauses"])
    if kind == "pairs" and is_carried:
        for _ in range(count // 2):
            stored.add_carried_pair(levels[-1], clauses, conflicts_with)
        return levels

    for _ in range(count):
        added = adding([f"{len(stored.proposals)}{letter}" for letter in "ABCDEFGHIJ"[:each]], "x")
        number = stored.add(levels[-1], added if kind == "new clauses" else replacing(clauses, "x"), conflicts_with)
        if is_carried:
            stored.settle(number, "carried", spared=[] if kind == "new clauses" else clauses)
    return levels


def full_meeting(seed):
    """One branch is carried while the other is open, and each route is tried on the way to the end."""
    rng, stored = random.Random(seed), StoredMeeting()
    share = rng.choice([0.1, 0.5, 0.9])
    first = add_branch(rng, stored, int(BRANCH_PROPOSALS * share), int(BRANCH_ITEMS * share), is_carried=True)
    is_carried = rng.choice([False, True])
    second = add_branch(rng, stored, int(BRANCH_PROPOSALS * (1 - share)), int(BRANCH_ITEMS * (1 - share)), is_carried)
    meeting = stored.store(clerk, movers)

    for number in reversed(first):
        assert clerk.vote(meeting, number, "carried")["fell"] == []
    body = amendment(replacing(range(1, 491), "x"), depends_on=[first[-1]] * 100)
    last = member.call("POST", f"{meeting}/proposals/{second[-1]}/amendments", body)["number"]
    step = clerk.call("POST", f"{meeting}/proposals/{second[0]}/withdrawal")["step"]
    clerk.call("POST", f"{meeting}/steps/{step}/annulment", {"reason": "A slip."})
    for path in ["order", "question", "proposals", f"proposals/{last}", "steps"]:
        member.call("GET", f"{meeting}/{path}")

    if is_carried:
        for number in [last, *reversed(second)]:
            assert clerk.vote(meeting, number, "carried")["fell"] == []
    else:
        clerk.call("POST", f"{meeting}/proposals/{second[0]}/withdrawal")
    clerk.vote(meeting, 1, "carried")
    assert clerk.call("GET", f"{meeting}/order")["votes"] == []
    assert {clause["text"] for clause in public.call("GET", f"{meeting}/motions/1")["final_text"]} == {"x"}


with server() as clerk:
    member = clerk.add_member("Ann")
    movers = [clerk.call("POST", "/accounts", {"name": "A member", "role": "member"})["id"] for _ in range(8)]
    pairs_under_wide_amendments(depth=2, pairs=497)
    pairs_under_wide_amendments(depth=8, pairs=495)
    longest_queue()

    # To draw more meetings, pass their number.
    for seed in range(int(sys.argv[1]) if sys.argv[1:] else 12):
        print(f"full meeting {seed}", flush=True)
        full_meeting(seed)
