#!/usr/bin/env python3
"""About 1,000 carried amendments come to nothing, under others that each spare 490 clauses. It needs
PROGRAM, PORT and DATABASE_URL."""
import itertools
import os
import sys

sys.path.insert(0, os.path.join(os.path.dirname(os.path.abspath(__file__)), "..", "test"))
from council import amendment, public, replacing, server
from timing import carry_everything, report


def pairs_under_wide_amendments(depth, pairs):
    meeting = clerk.new_meeting()

    def amend(parent, clauses, text, **links):
        body = amendment(replacing(clauses, text), **links)
        return next(members).call("POST", f"{meeting}/proposals/{parent}/amendments", body)["number"]

    for count in (500, 1):
        next(members).call("POST", f"{meeting}/motions", {"title": "M", "clauses": ["x"] * count})
    clerk.call("POST", f"{meeting}/proposals/2/withdrawal")
    lowest = 1
    for _ in range(depth):
        lowest = amend(lowest, range(1, 491), "x")
    for _ in range(pairs):
        amend(amend(lowest, range(497, 501), "y"), range(497, 501), "x", conflicts_with=[2])

    carry_everything(clerk, meeting)
    assert clerk.call("GET", f"{meeting}/steps")["steps"][-1]["proposal"] == 1
    assert [clause["text"] for clause in public.call("GET", f"{meeting}/motions/1")["final_text"]] == ["x"] * 500
    assert len(public.call("GET", meeting)["motions"]) == 2
    assert public.call("GET", f"{meeting}/motions/2")["status"] == "withdrawn"
    report(f"{pairs} pairs at depth {depth}")


with server() as clerk:
    members = itertools.cycle([clerk.add_member(f"Member {number}") for number in range(8)])
    pairs_under_wide_amendments(depth=2, pairs=497)
    pairs_under_wide_amendments(depth=8, pairs=495)
