#!/usr/bin/env python3
"""The meetings that give the search for rivals most to do. They fill every limit, and everything is
carried. It needs PROGRAM, PORT and DATABASE_URL."""
import os
import sys

sys.path.insert(0, os.path.join(os.path.dirname(os.path.abspath(__file__)), "..", "test"))
from council import adding, amendment, public, replacing, server
from timing import carry_everything, report, timed


def run_to_its_end(meeting, clause_count):
    carry_everything(clerk, meeting)
    with timed("public record"):
        assert len(public.call("GET", f"{meeting}/motions/1")["final_text"]) == clause_count


def two_branches():
    """They're deep, and have no clause in common."""
    meeting = clerk.new_meeting()
    members[1].call("POST", f"{meeting}/motions", {"title": "M", "clauses": ["Words."]})
    parents = [1, 1]
    for number in range(2, 1001):
        changes = adding([f"{number}{letter}" for letter in "ABCDEFGHI"], "x")
        path = f"{meeting}/proposals/{parents[number % 2]}/amendments"
        members[number % 4].call("POST", path, amendment(changes))
        if number < 20:
            parents[number % 2] = number
    run_to_its_end(meeting, 1 + 999 * 9)
    report("two branches")


def nothing_altered():
    """Every amendment names the same clauses, and lists a conflict so that each pair is compared."""
    meeting = clerk.new_meeting()
    members[1].call("POST", f"{meeting}/motions", {"title": "M", "clauses": ["x"] * 8})
    members[2].call("POST", f"{meeting}/motions", {"title": "W", "clauses": ["x"]})
    clerk.call("POST", f"{meeting}/proposals/2/withdrawal")
    body = amendment(replacing(range(1, 9), "x"), conflicts_with=[2])
    for number in range(3, 1001):
        members[number % 4].call("POST", f"{meeting}/proposals/1/amendments", body)
    run_to_its_end(meeting, 8)
    report("nothing altered")


with server() as clerk:
    members = [clerk.add_member(f"Member {number}") for number in range(4)]
    two_branches()
    nothing_altered()
