# Notes
README.md explains the words that these rules use.

## Open questions
None.

## Rules that must always hold
A proposal is only settled, carried or fallen by a step that stands.

1. An amendment is always settled before its parent. If the parent is withdrawn or falls, its open amendments fall in that same step.
2. A proposal falls only with a traceable chain back to a vote or a withdrawal.
3. The final text has exactly the changes that were carried at every level above them.
4. Nothing takes effect without what it depends on, or together with something that it conflicts with.
5. The wording that's voted on is the wording that the chair was given.
6. The record is only ever added to. No step or annulment is lost or altered, and a result stops counting only by an annulment.
7. A meeting that the service accepted can always be read, and run to its end. While any proposal is open, there's a next vote.
8. The public is shown nothing of an open proposal, beyond its number and, for a motion, that it was reopened.
9. Once a token has been revoked or replaced, nothing more is saved with it. A write that's under way is either saved before the revocation is answered, or gets 401.
10. A new proposal never changes the order among the votes that were already listed.
11. A result is recorded only for the putting that it names.
12. A carried amendment brings nothing down over a clause whose words it didn't alter.
13. An annulment reopens exactly what its step settled, and is refused if a step that stands rests on that one.
14. No public reply has the title or the words of a hidden proposal, unless they're repeated in another proposal, or in the reason for annulling a step that had settled nothing hidden.
15. Setting or clearing a mark changes no result, order or text, and no reply that needs an account. No mark hides a motion that the council has ever carried.

## Other rules
### Submitting
- A motion brings its own clauses, numbered from 1, and can't change an earlier text such as a bylaw. A meeting never closes, so a motion may be added after the others are settled.
- A proposal can't be edited. Its mover may withdraw it, even after it has been amended.
- A proposal is refused if its changes don't fit its parent's text, or if it would fall at once, conflicts with a proposal above it, depends directly on its own rival or on a rival of what it amends, or would make votes wait for each other in a circle. So once an amendment that alters a clause has been carried into a text, no new amendment to that text may change the clause again.
- An amendment may not add a clause under a number that another live amendment counts as adding, unless it amends that one or lists it in `conflicts_with`.
- `dependency_too_late` comes after every other refusal but `jumps_queue`, and names the first late dependency in `depends_on`.
- `jumps_queue` comes last. It names the first open amendment to the same motion, at any depth, that's listed after the new one's parent, would be its rival, and isn't already the rival of an amendment above it. Those above only count with the changes and conflicts that they were submitted with.

### Voting
- Amendments are ranked as they were submitted, without their own amendments, and a tie goes to the earlier one.
- Majorities, quorums and casting votes are left to the clerk. A tally is optional, but `carried` is refused if more voted against than in favor.
- Putting a question that's already put doesn't add to its count. `wrong_putting` is only given if nothing else is wrong, and says that the question was put again whenever the count is over 1. In a meeting that was stored before puttings were counted, they start from 1.
- An amendment that was carried keeps that result if its parent is then defeated, but it has no effect. If it loses to a rival after it was carried into a proposal, that whole proposal falls.
- Once an amendment is carried, it and all that was carried into it count as changing only the `changes` shown at its vote. Any other clause keeps its `source`, and is free for later amendments. A declared conflict holds whatever the words are, and a fall stands even if a later vote restores them.

### Annulling
- An annulment is refused with the first of `vote_in_progress`, `already_annulled`, `built_on`, `circular_dependency` and `meeting_full` that applies. It can't be undone, so the proposal has to be settled again.
- `built_on` names the latest step that rests on this one. A step would make a reopened proposal fall at once if it defeated what that depends on, or a proposal above that, or if it carried a rival towards the text that it amends. That counts even if its parent has been settled too.
- An annulled step keeps its number and reads as it did, with `annulled` added. A proposal that was submitted since stays open, even if it would now be refused.
- An annulled vote uses up its putting, and still counts as voting having begun. An annulled withdrawal does neither.

### The public
- `reopened` and `withheld` list only motions, in ascending order. A carried motion whose clauses were all removed has an empty `final_text`.
- A motion's history has each step that settled it or one of its amendments, whole, even if that began in another motion. So it can name another motion's proposals. Its record also names each mover, and whoever recorded or annulled each step. Where a proposal is hidden, only the titles, changes and annulments' reasons go, so a fall's `reason` may still give a clause's number.
- A mark can be set even while a question is put, and any proposal's can be cleared. It outlasts an annulment, but does nothing, and no reply shows it, while its proposal isn't withheld. So a marked motion that's reopened hides none of its amendments, though those can be marked too. Marking what wouldn't be withheld gets `cannot_withhold`, even if it has a mark already. Nothing records who set or cleared one.

### Accounts, retries and sizes
- An account is never deleted or given another role. The first clerk's only token is ADMIN_TOKEN, so to replace it, change the setting and restart each copy.
- A request that's repeated with its `Idempotency-Key` gets its first reply and does nothing, whatever has been annulled or changed since. If that reply was over 1 MiB, it gets 409 `already_done`. Putting a question and issuing a token ignore the key.
- A meeting holds 100 annulments, each with a reason of up to 500 characters. Towards its 2 MB, each change or link counts as 200 bytes besides its text.
- Amendments go 10 levels deep. A proposal has up to 500 clauses or changes, 100 links of each kind and a title of 200 characters. A clause has up to 20,000 bytes.
