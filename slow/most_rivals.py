#!/usr/bin/env python3
"""The meetings that give the search for rivals most to do. They fill every limit, and everything is
carried. It needs PROGRAM, PORT and DATABASE_URL."""
import os
import sys
import time

sys.path.insert(0, os.path.join(os.path.dirname(os.path.abspath(__file__)), "..", "test"))
from council import adding, amendment, public, replacing, server


def carry_everything(meeting, clause_count):
    slowest = 0
    for vote in clerk.call("GET", f"{meeting}/order")["votes"]:
        began = time.monotonic()
        assert clerk.vote(meeting, vote["number"], "carried")["fell"] == []
        slowest = max(slowest, time.monotonic() - began)

    began = time.monotonic()
    assert len(public.call("GET", f"{meeting}/motions/1")["final_text"]) == clause_count
    print(f"slowest question and vote: {slowest:.2f} s; public record: {time.monotonic() - began:.2f} s")


def two_branches():
    """They're deep, and have no clause in common."""
    meeting = clerk.new_meeting()
    members[1].call("POST", f"{meeting}/motions", {"title": "M", "clauses": ["Words."]})
    parents = [1, 1]
    for number in range(2, 1001):
        changes = adding([f"{number}{letter}" for letter in "ABCDEFGHI"], "x")
        path = f"{meeting}/proposals/{parents[number % 2]}/amendments"
        members[number % 4].call("POST", path, amendment(changes))
        if number < 20:
            parents[number % 2] = number
    carry_everything(meeting, 1 + 999 * 9)


def nothing_altered():
    """Every amendment names the same clauses, and lists a conflict so that each pair is compared."""
    meeting = clerk.new_meeting()
    members[1].call("POST", f"{meeting}/motions", {"title": "M", "clauses": ["x"] * 8})
    members[2].call("POST", f"{meeting}/motions", {"title": "W", "clauses": ["x"]})
    clerk.call("POST", f"{meeting}/proposals/2/withdrawal")
    body = amendment(replacing(range(1, 9), "x"), conflicts_with=[2])
    for number in range(3, 1001):
        members[number % 4].call("POST", f"{meeting}/proposals/1/amendments", body)
    carry_everything(meeting, 8)


with server() as clerk:
    members = [clerk.add_member(f"Member {number}") for number in range(4)]
    two_branches()
    nothing_altered()
