# Notes

## Open questions
None.

## Rules that must always hold
A step *stands* unless it has been annulled. A proposal is only settled, carried or fallen by a step that stands. A proposal is *withheld* while it's marked, is withdrawn or fallen, and has never been carried, even by a step that's annulled.

1. An amendment is always settled before the proposal that it amends.
2. A proposal falls only with a traceable chain back to a vote or a withdrawal.
3. The final text has exactly the changes that were carried at every level above them.
4. Nothing takes effect without what it depends on, or together with something that it conflicts with.
5. The wording that's voted on is the wording that the chair was given.
6. The record is only ever added to. No step or annulment is lost or altered, and a result stops counting only by an annulment.
7. While any proposal is open, there's a next vote.
8. The public is shown nothing of an open proposal, beyond its number and, for a motion, that it was reopened.
9. Once a token has been revoked or replaced, nothing more is saved with it.
10. A new proposal never changes the order among the votes that were already listed.
11. A result is recorded only for the putting that it names.
12. A carried amendment brings nothing down over a clause whose words it didn't alter.
13. An annulment reopens exactly what its step settled, and is refused if a step that stands rests on that one.
14. No public reply has the title or the words of a withheld proposal, or of its amendments. The limit is that words which are repeated in another proposal stay public, and so do those in the reason for annulling a step that had settled none of these.
15. Marking a proposal, or clearing its mark, changes no result, order or text, and no reply that needs an account.
16. A meeting that the service accepted can always be read, and run to its end.
17. No mark hides a motion that the council has ever carried.

## Other rules
- If a proposal is withdrawn, or falls, its open amendments fall in the same step. So "settled before" is strict for a vote, and otherwise means that no amendment is left open.
- A result counts until a clerk annuls its step. An annulment can't be undone, so the proposal has to be settled again.
- A reopened proposal "would fall at once" because of each step that defeated what it depends on, or a proposal above that, and each that carried a rival towards the text that it amends. Those count even if what it amends has been settled too, so `built_on` names the latest of them all.
- A proposal that was submitted since a step stays open when that's annulled, even if it would now be refused.
- An annulled vote uses up its putting, and still counts as voting having begun. An annulled withdrawal does neither.
- A vote or a withdrawal that's repeated with its `Idempotency-Key` gets its first reply, and records nothing, even if its step has been annulled since.
- Two amendments that change the same clause conflict, even if nobody says so, unless one amends the other.
- A motion brings its own clauses, and can't change an earlier text such as a bylaw. Only amendments replace, add or remove clauses.
- The council only chooses the order of amendments to the same proposal. Majorities, quorums and casting votes are left to the clerk, who records the result.
- Only people with an account see a proposal while it's open. The public can still tell that there are some, from `reopened`, from gaps in the numbers of settled proposals and steps, and from their links.
- A withdrawn motion is public, in full, until a clerk marks it, and so is a withdrawn amendment once its motion is settled. So a member can publish any text for that long.
- Marking a proposal that's open or rejected, or has ever been carried, gets `cannot_withhold` even if it still has an earlier mark, since it wouldn't be withheld.
- No reply shows the mark of a proposal that isn't withheld, and nothing records who set or cleared a mark.
- While a marked motion is reopened, another motion's history gives the titles of its amendments that are still settled, as for any open motion. Those can be marked too.
- Marking or clearing that's repeated with its `Idempotency-Key` gets 204 and does nothing, even if the mark has changed since.
- A dependency on an amendment is met once that is part of the text that the dependent amends. So the dependent also waits for the proposals above that one, which may be a whole motion.
- An amendment that was carried keeps that result if its parent is then defeated, but it has no effect.
- If an amendment has been carried into a proposal, and then loses to a rival, that whole proposal falls.
- An amendment to an amendment may change clauses that its parent doesn't touch, unless that jumps the queue.
- For `jumps_queue`, each amendment above the new one only counts with the changes and conflicts that it was submitted with, and not with those of amendments that were carried into it.
- Once an amendment that alters a clause has been carried into a text, no new amendment to that text may change the clause again.
- A clause whose words were restored has, as its `source`, the proposal that gave it those words before the carried amendment. So the public text of a meeting that an earlier build stored can show another `source` than it did, though never other words.
- Unless its step is annulled, a fall stands, with its reason, even if a later vote restores the clause's words. So does one that an earlier build recorded over an unaltered clause, but that amendment can now be submitted again.
- A proposal is refused if it would fall at once, conflicts with what it amends, depends directly on its own rival or on a rival of what it amends, or would make votes wait for each other in a circle.
- `dependency_too_late` comes after every refusal but `jumps_queue`, and names the first late dependency in `depends_on`.
- An amendment may not add a clause under a number that another live amendment counts as adding, unless it amends that one or lists it in `conflicts_with`.
- Amendments are ranked as they were submitted, without their own amendments, and a tie goes to the earlier one.
- A proposal can't be edited. Its mover may withdraw it, even after it has been amended.
- `wrong_putting` is only given if nothing else is wrong. It says that the question was put again whenever the count is over 1.
- In a meeting that an earlier build stored, earlier puttings are forgotten, so a question that's put counts as 1.
- A tally is optional. A result of `carried` is refused if more voted against than in favor.
- A meeting never closes, so a motion may be added after the others are settled.
- A settled motion's public history names its movers and whoever recorded each step. It also gives the title of any other motion's proposal that was settled in one of those steps, unless that proposal is withheld, or is under one that is. Then the step or the fall has no `title`, and keeps all else, including any clause number in a fall's `reason`.
- That history has an annulled step once every proposal that it had settled is settled again. Unless one of those is hidden, the clerk's `reason` is then public as it was written, whatever it mentions. So a motion's annulled vote isn't in its history while something that fell by it is open, though the motion can't be withheld.
- A write that's under way when its token is revoked is either saved before the revocation is answered, or gets 401.
- An account is never deleted or given another role. The first clerk's only token is ADMIN_TOKEN. A request to revoke or replace it is refused, so change the setting and restart each copy.
- A meeting holds 100 annulments. It holds 1,000 proposals and 2 MB, and one member may use a quarter of each. Withdrawn proposals count, and each change or link counts as 200 bytes besides its text.
- Amendments go 10 levels deep. A proposal has up to 500 clauses or changes, 100 links of each kind and a title of 200 characters. A clause has up to 20,000 bytes.
- Neither the list of steps nor a history is paged. It's a known limit that each is about 130 MB at worst, after 100 annulments of steps that each settled 1,000 proposals with the longest titles. Anyone may ask for that history.
