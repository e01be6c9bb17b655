#!/usr/bin/env python3
"""The meetings that give the search for rivals most to do. They fill every limit, and everything is
carried. It needs PROGRAM, PORT and DATABASE_URL."""
import os
import sys
import time

sys.path.insert(0, os.path.join(os.path.dirname(os.path.abspath(__file__)), "..", "test"))
from council import Client, server

port = int(os.environ["PORT"])


def new_meeting(clauses):
    meeting = f"/meetings/{clerk.call('POST', '/meetings', {'title': 'Budget'})['id']}"
    members[1].call("POST", f"{meeting}/motions", {"title": "M", "clauses": clauses})
    return meeting


def carry_everything(meeting, clause_count):
    slowest = 0
    for vote in clerk.call("GET", f"{meeting}/order")["votes"]:
        began = time.monotonic()
        assert clerk.vote(meeting, vote["number"], "carried")["fell"] == []
        slowest = max(slowest, time.monotonic() - began)

    began = time.monotonic()
    assert len(Client(port).call("GET", f"{meeting}/motions/1")["final_text"]) == clause_count
    print(f"slowest question and vote: {slowest:.2f} s; public record: {time.monotonic() - began:.2f} s")


def two_branches():
    """They're deep, and have no clause in common."""
    meeting = new_meeting(["Words."])
    parents = [1, 1]
    for number in range(2, 1001):
        changes = [{"action": "add", "clause": f"{number}{letter}", "text": "x"} for letter in "ABCDEFGHI"]
        path = f"{meeting}/proposals/{parents[number % 2]}/amendments"
        members[number % 4].call("POST", path, {"title": "A", "changes": changes})
        if number < 20:
            parents[number % 2] = number
    carry_everything(meeting, 1 + 999 * 9)


def nothing_altered():
    """Every amendment names the same clauses, and lists a conflict so that each pair is compared."""
    meeting = new_meeting(["x"] * 8)
    members[2].call("POST", f"{meeting}/motions", {"title": "W", "clauses": ["x"]})
    clerk.call("POST", f"{meeting}/proposals/2/withdrawal")
    changes = [{"action": "replace", "clause": clause, "text": "x"} for clause in "12345678"]
    for number in range(3, 1001):
        body = {"title": "A", "changes": changes, "conflicts_with": [2]}
        members[number % 4].call("POST", f"{meeting}/proposals/1/amendments", body)
    carry_everything(meeting, 8)


with server(port) as clerk:
    members = [clerk.add_member(f"Member {number}") for number in range(4)]
    two_branches()
    nothing_altered()
