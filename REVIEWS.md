# Reviews

## 2027-01-09, at 8b55d43
One bug, on contrived input. I saw no wrong text, order, fall or refusal, and no leak that isn't already documented.

### Bug: a meeting within every limit can be locked for good
**Input.** Eight members share these submissions, so that each is within quota. All get 201.
1. Motion 1 has 500 clauses, each "x". Motion 2 has one, and is withdrawn.
2. 3 amends 1, and 4 amends 3. Each replaces clauses 1 to 490 with "x".
3. Add 497 pairs. The first of each amends 4, and replaces clauses 497 to 500 with "y". The second amends the first, replaces those four with "x", and has `conflicts_with: [2]`.
4. Put and carry each proposal in the listed order, up to and including 3.

**Right answer.** Motion 1 is next, and can be put and carried, by rule 7 of NOTES.md. The public can read the meeting and motion 2. The meeting has 1,000 proposals and under 2 MB, and the program accepted every request that built it.

**What it did.** The vote on 4 took 0.1 s. The vote on 3 took 1.5 s, and got 201. From then on, each request that I sent for that meeting got 500, "this needs more CPU time than a request's limit of 2000 ms": reading it, its order or motion 2, putting the question or taking it back, voting, withdrawing and annulling. A newly started copy couldn't read it either. So no request can undo it, and the meeting's other motions are out of reach too. Other meetings still work.

On a faster machine, nest eight amendments in step 2, and add 495 pairs under the last. Here that locked the meeting at the third of those eight votes. Either way it takes about 1,000 carried amendments that come to nothing, so a real council is unlikely to get there, and I found no way for a member to do it without the clerk.

### For the owner to decide
README.md or NOTES.md gives each of these. I tried them, and each could hurt someone.
1. **A member can still publish what no clerk can take down.** They amend someone else's motion with "Rude", and withdraw the amendment. Once the motion is carried, its public record has those words. Marking the amendment gets 404, and marking the motion gets 409. The ticket asks for this, but it leaves open the abuse that the ticket is about.
2. **An annulment can publish a withheld title again.** 3, "Address", amends motion 2 and depends on motion 1. 1 is rejected, so 3 falls. 2 is withdrawn and marked, and "Address" leaves motion 1's history. Annul the withdrawal, and it's back. Marking 2 then gets 409.
3. **An annulment's reason can quote a withheld motion.** Motion 2 depends on 1, "Insult". 1 is withdrawn, that's annulled for "Insult was withdrawn by a slip", and 1 is withdrawn again and marked. Motion 2's history still has that reason. This is the open question in NOTES.md.
4. **A change of rule can put the wrong rival first.** 2, 3 and 4 amend motion 1, and 3 and 4 are rivals. 5 amends 4, and depends on 2. Change the rule to `latest_first`, which should put 4 before 3. The order is 3, 2, 5, 4, 1, with no warning, and carrying 3 brings 4 down without a vote.
5. **A dependency is met by an amendment that came to nothing.** 2 changes "Fee 5" to "Fee 10", and its own amendment changes that back. Both are carried, and so is their motion, which reads "Fee 5". A motion that depends on 2 is still put and carried, and `took_effect` lists 2.
6. **A reused key gets 204 and withholds nothing.** Mark a motion with an `Idempotency-Key`, clear the mark, and mark it with the same key. The motion stays public.
7. **The longest history is 145 MB,** where NOTES.md says about 130, if the clauses are long too. With 32 strangers asking for it at once, the server reached 4.5 GB, and putting and recording a vote in another meeting took up to 3 s. Nothing failed.

### What else I tried
- README.md's example, 17 requests under each role and with a bad token or none, and paging through 235 meetings.
- Odd text (NUL, half a surrogate pair, blanks, emoji), malformed JSON, and numbers at their edges in paths, links and tallies.
- 422 random meetings with links, restored words, withdrawals, annulments and marks. I rebuilt each final text from the changes that the chair was shown, compared each fall with its forecast, and searched the public replies for open and withheld titles after every action.
- 300 random meetings stored by the build at 6281253, and then migrated. Their words, results and chains were the same, and they ran to their end through 557 annulments.
- 40 members submitting at once, 20 requests at once under one key, 39 marks at once, clerks revoking each other, and votes during a flood of reads.
- A second copy killed 42 times during 2,400 writes that were retried. None was lost or doubled.
