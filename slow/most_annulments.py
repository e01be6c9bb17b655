#!/usr/bin/env python3
"""The meetings that give annulments most to do. It needs PROGRAM, PORT and DATABASE_URL."""
import os
import sys

sys.path.insert(0, os.path.join(os.path.dirname(os.path.abspath(__file__)), "..", "test"))
from council import amendment, public, replacing, server
from timing import report, timed


def longest_record():
    meeting = clerk.new_meeting()

    # JSON writes each of this title's characters as a six-byte escape.
    title = "\x01" * 200
    members[1].call("POST", f"{meeting}/motions", {"title": title, "clauses": ["Words."] * 500})
    for number in range(2, 1001):
        body = amendment(replacing([1 if number == 2 else 500], f"By {number}."), title)
        members[number % 4].call("POST", f"{meeting}/proposals/{2 if number == 3 else 1}/amendments", body)
    clerk.vote(meeting, 3, "carried")

    # Each time that the first amendment is carried, all the others fall.
    for putting in range(1, 102):
        with timed("question"):
            assert clerk.call("PUT", f"{meeting}/question", {"proposal": 2})["putting"] == putting
        with timed("vote"):
            step = clerk.call("POST", f"{meeting}/votes", {"proposal": 2, "putting": putting, "result": "carried"})
        assert len(step["fell"]) == 997
        annulment = f"{meeting}/steps/{step['step']}/annulment"
        if putting <= 100:
            with timed("annulment"):
                clerk.call("POST", annulment, {"reason": "\x01" * 500})

    assert clerk.send("POST", annulment, {"reason": "Again."})[1]["code"] == "meeting_full"
    clerk.vote(meeting, 1, "carried")
    with timed("meeting"):
        public.call("GET", meeting)
    with timed("steps"):
        steps = members[0].call("GET", f"{meeting}/steps")["steps"]
    assert len(steps) == 103
    with timed("public record"):
        motion = public.call("GET", f"{meeting}/motions/1")
    assert motion["history"] == steps
    with timed("clearing a mark"):
        clerk.call("DELETE", f"{meeting}/motions/1/withholding")

    # Whether a mark counts is looked up in each annulled step.
    for number in range(900, 1001):
        with timed("marking"):
            clerk.call("PUT", f"{meeting}/proposals/{number}/withholding")
    for step in steps:
        for fall in step["fell"][-101:]:
            del fall["title"]
        if "annulled" in step:
            del step["annulled"]["reason"]
    with timed("public record with marks"):
        motion = public.call("GET", f"{meeting}/motions/1")
    assert motion["history"] == steps
    report("longest record")


def most_to_compare():
    """Half of the amendments are reopened, and each names the clauses that the other half spared."""
    meeting = clerk.new_meeting()
    members[1].call("POST", f"{meeting}/motions", {"title": "M", "clauses": ["x"] * 9})
    body = amendment(replacing(range(1, 10), "x"))
    for number in range(2, 1001):
        parent = 2 if 2 < number <= 500 else 1
        members[number % 4].call("POST", f"{meeting}/proposals/{parent}/amendments", body)
    clerk.call("POST", f"{meeting}/proposals/2/withdrawal")
    for number in range(501, 1001):
        clerk.vote(meeting, number, "carried")
    with timed("annulment among rivals"):
        step = clerk.call("POST", f"{meeting}/steps/1/annulment", {"reason": "A slip."})
    assert len(step["fell"]) == 498
    report("most to compare")


with server() as clerk:
    members = [clerk.add_member(f"Member {number}") for number in range(4)]
    longest_record()
    most_to_compare()
