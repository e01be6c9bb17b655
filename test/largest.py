#!/usr/bin/env python3
"""Fills meetings to their limits, and sends each route through them."""
import json
import re

from council import adding, amendment, public, replacing, server


def longest_texts():
    meeting = clerk.new_meeting()
    motion = {"title": "Long", "clauses": ["x" * 20_000] * 24}
    for member in members[:4]:
        member.call("POST", f"{meeting}/motions", motion)
    assert members[0].send("POST", f"{meeting}/motions", motion)[1]["code"] == "over_quota"
    assert members[4].send("POST", f"{meeting}/motions", motion)[1]["code"] == "meeting_full"
    assert len(clerk.call("GET", f"{meeting}/proposals")["proposals"]) == 4
    clerk.vote(meeting, 1, "carried")
    assert len(public.call("GET", f"{meeting}/motions/1")["final_text"]) == 24


def long_motion_in_greek():
    """Python, like many clients, writes each of these letters as a six-byte escape."""
    members[0].call("POST", f"{clerk.new_meeting()}/motions", {"title": "Long", "clauses": ["α" * 9_000] * 20})


def spelled_out(body):
    """The longest way to write it in JSON, apart from padding: each character is an escape."""
    def escape(string):
        return '"' + "".join(f"\\u{ord(letter):04x}" for letter in string[1]) + '"'

    return re.sub('"(.*?)"', escape, json.dumps(body, indent=4)).encode()


def only_the_quota_limits_a_proposal():
    """It may have a member's whole share, and not a byte more, however its JSON is written."""
    for count in (25, 500):
        meeting = clerk.new_meeting()
        texts = ["x" * (500_000 // count - 200)] * count
        texts[0] = texts[0][1:]  # which leaves one byte for the title
        changes = [change for clause, text in enumerate(texts, 1) for change in replacing([clause], text)]
        for member, path, body in [
            (members[0], f"{meeting}/motions", {"clauses": texts}),
            (members[1], f"{meeting}/proposals/1/amendments", {"changes": changes}),
        ]:
            status, refusal = member.send("POST", path, spelled_out({"title": "AB", **body}))
            assert refusal.get("code") == "over_quota", (status, refusal)
            member.call("POST", path, spelled_out({"title": "A", **body}))


def deepest_amendment():
    meeting = clerk.new_meeting()
    members[0].call("POST", f"{meeting}/motions", {"title": "Deep", "clauses": ["Words."] * 500})
    for level in range(1, 11):
        body = amendment(replacing([1], f"Level {level}."))
        members[0].call("POST", f"{meeting}/proposals/{level}/amendments", body)
    body = amendment(adding(["1A"], "Some words."))
    assert members[0].send("POST", f"{meeting}/proposals/11/amendments", body)[1]["code"] == "too_deep"
    for number in range(11, 0, -1):
        clerk.vote(meeting, number, "carried")
    text = public.call("GET", f"{meeting}/motions/1")["final_text"]
    assert len(text) == 500 and text[0] == {"number": "1", "text": "Level 10.", "source": 11}


def longest_chain():
    """Each amendment depends on the one before, and the rule asks for the last one first."""
    meeting = clerk.new_meeting()
    clerk.call("PUT", f"{meeting}/rules", {"amendment_order": "latest_first"})
    members[0].call("POST", f"{meeting}/motions", {"title": "Wide", "clauses": ["Words."]})
    amendments = f"{meeting}/proposals/1/amendments"
    for number in range(2, 1001):
        members[number % 5].call("POST", amendments, amendment(adding([number], "Some words."), depends_on=[number - 1]))
    assert members[0].send("POST", amendments, amendment(adding(["1A"], "Some words.")))[1]["code"] == "meeting_full"

    assert [vote["number"] for vote in clerk.call("GET", f"{meeting}/order")["votes"]] == [*range(2, 1001), 1]
    clerk.vote(meeting, 2, "carried")
    assert len(clerk.call("GET", f"{meeting}/question")["falls_if_rejected"]) == 997
    assert len(members[3].call("POST", f"{meeting}/proposals/3/withdrawal")["fell"]) == 997
    assert len(clerk.call("GET", f"{meeting}/proposals/1000")["chain"]) == 997
    clerk.vote(meeting, 1, "carried")
    assert len(public.call("GET", meeting)["motions"]) == 1
    assert public.call("GET", f"{meeting}/motions/1")["took_effect"] == [1, 2]

    steps = clerk.call("GET", f"{meeting}/steps")["steps"]
    assert clerk.send("POST", f"{meeting}/steps/2/annulment", {"reason": "A slip."})[1]["code"] == "built_on"
    for step in reversed(steps):
        reply = clerk.call("POST", f"{meeting}/steps/{step['step']}/annulment", {"reason": "α" * 500})
        step["annulled"] = reply["annulled"]
        assert reply == step
    assert len(clerk.call("GET", f"{meeting}/order")["votes"]) == 1000
    assert public.call("GET", meeting)["reopened"] == [1]
    steps.append(clerk.call("POST", f"{meeting}/proposals/1/withdrawal"))
    assert public.call("GET", f"{meeting}/motions/1")["history"] == steps


def most_left_unaltered():
    """Each amendment gives all 500 clauses the words that they have, and lists a conflict."""
    meeting = clerk.new_meeting()
    for count in (500, 1):
        members[2].call("POST", f"{meeting}/motions", {"title": "Wide", "clauses": ["x"] * count})
    clerk.call("POST", f"{meeting}/proposals/2/withdrawal")
    body = amendment(replacing(range(1, 501), "x"), title="The same", conflicts_with=[2])
    for number in range(3, 21):
        members[number % 5].call("POST", f"{meeting}/proposals/1/amendments", body)
    for number in [*range(3, 21), 1]:
        assert clerk.vote(meeting, number, "carried")["fell"] == []
    assert {clause["source"] for clause in public.call("GET", f"{meeting}/motions/1")["final_text"]} == {1}


def most_withheld():
    """Each motion falls with the first, and all but the last are withheld."""
    meeting = clerk.new_meeting()
    for number in range(1, 1001):
        body = {"title": f"Insult {number}", "clauses": ["Rude words."], "depends_on": [1] if number > 1 else []}
        members[number % 5].call("POST", f"{meeting}/motions", body)
    step = clerk.call("POST", f"{meeting}/proposals/1/withdrawal")
    for number in range(999, 0, -1):
        clerk.call("PUT", f"{meeting}/motions/{number}/withholding")

    shown = public.call("GET", meeting)
    assert shown["withheld"] == [*range(1, 1000)] and [motion["number"] for motion in shown["motions"]] == [1000]
    last = public.call("GET", f"{meeting}/motions/1000")
    assert len(last["history"][0]["fell"]) == 999
    assert set(re.findall(r"Insult \d+", json.dumps(last))) == {"Insult 1000"}
    assert clerk.call("GET", f"{meeting}/steps")["steps"] == [step]
    clerk.call("DELETE", f"{meeting}/motions/1/withholding")
    assert public.call("GET", f"{meeting}/motions/1")["title"] == "Insult 1"


with server() as clerk:
    members = [clerk.add_member(f"Member {number}") for number in range(5)]
    longest_texts()
    only_the_quota_limits_a_proposal()
    long_motion_in_greek()
    deepest_amendment()
    longest_chain()
    most_left_unaltered()
    most_withheld()
