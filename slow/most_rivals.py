#!/usr/bin/env python3
"""The meeting that gives the search for rivals most to do: two deep branches that fill every limit,
with no clause in common, and everything carried. It needs PROGRAM, PORT and DATABASE_URL."""
import os
import sys
import time

sys.path.insert(0, os.path.join(os.path.dirname(os.path.abspath(__file__)), "..", "test"))
from council import Client, server

port = int(os.environ["PORT"])

with server(port) as clerk:
    members = [clerk.add_member(f"Member {number}") for number in range(4)]
    meeting = f"/meetings/{clerk.call('POST', '/meetings', {'title': 'Budget'})['id']}"
    members[1].call("POST", f"{meeting}/motions", {"title": "M", "clauses": ["Words."]})
    parents = [1, 1]
    for number in range(2, 1001):
        changes = [{"action": "add", "clause": f"{number}{letter}", "text": "x"} for letter in "ABCDEFGHI"]
        path = f"{meeting}/proposals/{parents[number % 2]}/amendments"
        members[number % 4].call("POST", path, {"title": "A", "changes": changes})
        if number < 20:
            parents[number % 2] = number

    slowest = 0
    for vote in clerk.call("GET", f"{meeting}/order")["votes"]:
        began = time.monotonic()
        assert clerk.vote(meeting, vote["number"], "carried")["fell"] == []
        slowest = max(slowest, time.monotonic() - began)

    began = time.monotonic()
    assert len(Client(port).call("GET", f"{meeting}/motions/1")["final_text"]) == 1 + 999 * 9
    print(f"slowest question and vote: {slowest:.2f} s; public record: {time.monotonic() - began:.2f} s")
