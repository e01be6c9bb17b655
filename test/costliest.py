#!/usr/bin/env python3
"""Runs the meetings that cost most to their end. A request gets 500 if it needs too much CPU time."""
import os
import sys

sys.path.insert(0, os.path.dirname(os.path.abspath(__file__)))
from council import Client, server
from papers import Papers, replacing

port = int(os.environ["PORT"])
public = Client(port)


def pairs_under_wide_amendments(depth, pairs):
    """slow/most_spared.py builds the same meetings by requests."""
    papers, levels = Papers(), [1]
    for _ in range(depth):
        levels.append(papers.add(levels[-1], replacing(range(1, 491), "x")))
    for _ in range(pairs):
        papers.add_carried_pair(levels[-1], range(497, 501), conflicts_with=[2])

    meeting = papers.store(clerk, movers)
    for number in reversed(levels):
        assert clerk.vote(meeting, number, "carried")["fell"] == []
    assert [clause["text"] for clause in public.call("GET", f"{meeting}/motions/1")["final_text"]] == ["x"] * 500
    assert [motion["status"] for motion in public.call("GET", meeting)["motions"]] == ["carried", "withdrawn"]
    assert public.call("GET", f"{meeting}/motions/2")["status"] == "withdrawn"


with server(port) as clerk:
    movers = [clerk.call("POST", "/accounts", {"name": "A member", "role": "member"})["id"] for _ in range(8)]
    pairs_under_wide_amendments(depth=2, pairs=497)
    pairs_under_wide_amendments(depth=8, pairs=495)
