#!/usr/bin/env python3
"""Members submit rival amendments to two copies of the server, while clerks vote on both."""
from concurrent.futures import ThreadPoolExecutor

from council import PORT, Client, amendment, replacing, server


def submit(member):
    accepted = {}
    for clause in range(1, 21):
        text = f"By {member.token[:8]}."
        body = amendment(replacing([clause], text))
        status, reply = member.send("POST", f"{meeting}/proposals/1/amendments", body)
        if status == 201:
            accepted[reply["number"]] = (str(clause), text)
        else:
            assert reply.get("code") in ("vote_in_progress", "rival_carried"), (status, reply)
    return accepted


def carry_amendments(clerk, submitting):
    """Returns what the room was told that each carried amendment would do."""
    carried = {}
    while True:
        were_done = all(future.done() for future in submitting)
        number = clerk.call("GET", f"{meeting}/question")["proposal"]["number"]
        if number == 1:
            if were_done:
                return carried
            continue

        status, question = clerk.send("PUT", f"{meeting}/question", {"proposal": number})
        if status != 200:
            assert question.get("code") == "not_next", (status, question)
            continue

        status, step = clerk.send("POST", f"{meeting}/votes", {"proposal": number, "result": "carried"})
        if status != 201:
            assert step.get("code") == "not_put", (status, step)
            continue

        assert [fall["proposal"] for fall in step["fell"]] == question["falls_if_carried"]
        [change] = question["changes"]
        carried[number] = (change["clause"], change["after"])


with server(PORT) as first, server(PORT + 1) as second, ThreadPoolExecutor(8) as pool:
    meeting = first.new_meeting()
    members = [clerk.add_member("A member") for clerk in (first, second) * 3]
    members[0].call("POST", f"{meeting}/motions", {"title": "A motion", "clauses": ["Words."] * 20})

    submitting = [pool.submit(submit, member) for member in members]
    voting = [pool.submit(carry_amendments, clerk, submitting) for clerk in (first, second)]
    accepted = [entry for future in submitting for entry in future.result().items()]
    carried = [entry for future in voting for entry in future.result().items()]
    first.vote(meeting, 1, "carried")

    motion = Client(PORT + 1).call("GET", f"{meeting}/motions/1")
    assert sorted(number for number, _ in accepted) == [p["number"] for p in motion["proposals"][1:]]
    amended = [(c["source"], (c["number"], c["text"])) for c in motion["final_text"] if c["source"] != 1]
    assert carried and sorted(amended) == sorted(carried) and set(carried) <= set(accepted)
