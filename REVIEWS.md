# Reviews

## 2027-01-09, at 8b55d43
One bug, on contrived input. I saw no wrong text, order, fall or refusal, and no leak that isn't already documented.

### Bug: a meeting within every limit can be locked for good
**Input.** Eight members share these submissions, so that each is within quota. All get 201.
1. Motion 1 has 500 clauses, each "x". Motion 2 has one, and is withdrawn.
2. 3 amends 1, and 4 amends 3. Each replaces clauses 1 to 490 with "x".
3. Add 497 pairs. The first of each amends 4, and replaces clauses 497 to 500 with "y". The second amends the first, replaces those four with "x", and has `conflicts_with: [2]`.
4. Put and carry each proposal in the listed order, up to and including 3.

**Right answer.** Motion 1 is next, and can be put and carried, by rule 7 of NOTES.md. The public can read the meeting and motion 2. The meeting has 1,000 proposals and under 2 MB, and the program accepted every request that built it.

**What it did.** The vote on 4 took 0.1 s. The vote on 3 took 1.5 s, and got 201. From then on, each request that I sent for that meeting got 500, "this needs more CPU time than a request's limit of 2000 ms": reading it, its order or motion 2, putting the question or taking it back, voting, withdrawing and annulling. A newly started copy couldn't read it either. So no request can undo it, and the meeting's other motions are out of reach too. Other meetings still work.

On a faster machine, nest eight amendments in step 2, and add 495 pairs under the last. Here that locked the meeting at the third of those eight votes. Either way it takes about 1,000 carried amendments that come to nothing, so a real council is unlikely to get there, and I found no way for a member to do it without the clerk.

### For the owner to decide
README.md or NOTES.md gives each of these. I tried them, and each could hurt someone.
1. **A member can still publish what no clerk can take down.** They amend someone else's motion with "Rude", and withdraw the amendment. Once the motion is carried, its public record has those words. Marking the amendment gets 404, and marking the motion gets 409. The ticket asks for this, but it leaves open the abuse that the ticket is about.
2. **An annulment can publish a withheld title again.** 3, "Address", amends motion 2 and depends on motion 1. 1 is rejected, so 3 falls. 2 is withdrawn and marked, and "Address" leaves motion 1's history. Annul the withdrawal, and it's back. Marking 2 then gets 409.
3. **An annulment's reason can quote a withheld motion.** Motion 2 depends on 1, "Insult". 1 is withdrawn, that's annulled for "Insult was withdrawn by a slip", and 1 is withdrawn again and marked. Motion 2's history still has that reason. This is the open question in NOTES.md.
4. **A change of rule can put the wrong rival first.** 2, 3 and 4 amend motion 1, and 3 and 4 are rivals. 5 amends 4, and depends on 2. Change the rule to `latest_first`, which should put 4 before 3. The order is 3, 2, 5, 4, 1, with no warning, and carrying 3 brings 4 down without a vote.
5. **A dependency is met by an amendment that came to nothing.** 2 changes "Fee 5" to "Fee 10", and its own amendment changes that back. Both are carried, and so is their motion, which reads "Fee 5". A motion that depends on 2 is still put and carried, and `took_effect` lists 2.
6. **A reused key gets 204 and withholds nothing.** Mark a motion with an `Idempotency-Key`, clear the mark, and mark it with the same key. The motion stays public.
7. **The longest history is 145 MB,** where NOTES.md says about 130, if the clauses are long too. With 32 strangers asking for it at once, the server reached 4.5 GB, and putting and recording a vote in another meeting took up to 3 s. Nothing failed.

### What else I tried
- README.md's example, 17 requests under each role and with a bad token or none, and paging through 235 meetings.
- Odd text (NUL, half a surrogate pair, blanks, emoji), malformed JSON, and numbers at their edges in paths, links and tallies.
- 422 random meetings with links, restored words, withdrawals, annulments and marks. I rebuilt each final text from the changes that the chair was shown, compared each fall with its forecast, and searched the public replies for open and withheld titles after every action.
- 300 random meetings stored by the build at 6281253, and then migrated. Their words, results and chains were the same, and they ran to their end through 557 annulments.
- 40 members submitting at once, 20 requests at once under one key, 39 marks at once, clerks revoking each other, and votes during a flood of reads.
- A second copy killed 42 times during 2,400 writes that were retried. None was lost or doubled.

## 2027-01-09, second review, at 78ded9c
No new bug. The code hasn't changed since the review above, so its bug is still open. I didn't repeat that one.

### For the owner to decide
These aren't in the list above. I tried each, and each could hurt someone.
1. **A member can still jump the queue.** 2 replaces clause 1. 3 replaces clause 2 with "Spend 80.", and 4 with "Spend 120." The mover of 4 then amends 2 with 5, which replaces clause 2 with "Spend 120." The order is 5, 2, 3, 4, 1. Carry 5 and 2, and "Spend 80." falls without a vote. The chair is only warned at the vote on 2, after 5 is part of it. An earlier ticket called this outcome a fault when a dependency caused it, but NOTES.md lets an amendment change clauses that its parent doesn't touch.
2. **An annulment can put the wrong rival first,** with no change of rule. Under `latest_first`, 2 is carried. Then come the rivals 3 and 4, and 5, which amends 4 and depends on 2. The order is 5, 4, 3, 1. Annul the vote on 2, and it's 3, 2, 5, 4, 1, so carrying 3 brings 4 down without a vote. The ticket for annulments allows this, but README.md only names earlier builds and a change of rule as causes.
3. **One clerk can take a carried motion out of the public record.** They annul its vote, withdraw it and mark it. The public then has only its number in `withheld`, and no sign of the vote, the annulment or its reason. Likewise, once a rejection is annulled, the mover can withdraw the motion before it's put again.
4. **A clerk can act under a member's name.** They issue that member's token, and submit and withdraw a motion with it. The public record names only the member, whose own token stops working. Two accounts may also have the same name, and a proposal gives only its mover's name.
5. **A reused key gets 204 and revokes nothing.** Revoke a token with an `Idempotency-Key`, issue a new one, and revoke with the same key. The new token still works. Taking a question back behaves the same way. NOTES.md only warns of this for marks.
6. **A key only lasts a day,** which README.md doesn't say. I moved a stored key's expiry back by a day and repeated its submission, which added a second motion.
7. **Four members can close a meeting to everyone else.** They fill its 2 MB with motions. The clerk withdraws those, and another member's one-line amendment still gets `meeting_full`.
8. **An older copy that's left running still publishes a withheld motion.** With the build at 872cd99 beside this one, the mark got 204, and the older copy was still serving the motion 45 s later. README.md says to stop it first. It does refuse to start again.

### What else I tried
- 440 random meetings, with about 7,200 annulments and 2,700 `built_on` refusals. Annulling a step at once always restored the order, the question and every wording. `built_on` always named a later step that stood, and every meeting could be annulled back to its start.
- Cutting the database's connections about 1,000 times, often at a commit, during 1,200 requests that were retried. No write was lost or doubled. With the database unreachable, requests get 503 and then recover, though `/healthz` says "ok" throughout.
- Four copies migrating an empty schema at once, a new ADMIN_TOKEN, and `pg_dump` and `pg_restore` while a question was put, under another time zone and date style.
- 60 members submitting at once to a meeting of 800 amendments, and 30 meetings voting at once. One member sending refused writes on 400 connections didn't slow the clerk.
- A full meeting that members built alone, ten levels deep with about 8,000 dependencies. Submitting, showing the question, withdrawing and annulling each took under 0.1 s.
- One key used by two members, in two meetings, after a refusal and across a new token. Clauses that look like SQL, arrays or escapes, clause numbers such as 1NULL, repeated and misspelled JSON fields, and a motion with every clause removed.
