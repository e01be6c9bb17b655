# Notes

## Open questions
SPEC.md is a short brief. These are the choices that its owner is likeliest to want otherwise.

- **What if a proposal is withdrawn, or falls, while amendments to it are open?** They fall in the same step. So "settled before" is strict for a vote, and otherwise means that no amendment is left open.
- **Can the clerk correct a result?** Not today. A result is final, since later proposals and votes build on it.
- **Do two amendments that change the same clause conflict, even if nobody says so?** Yes, unless one amends the other. Otherwise the later would wipe out a change that had been carried.
- **Can a motion change an earlier text, such as a bylaw?** No. A motion brings its own clauses, and only amendments replace, add or remove them.
- **Which rules may the council choose?** The order in which amendments to the same proposal are taken. Majorities, quorums and casting votes are left to the clerk, who records the result.
- **Are proposals public before they're settled?** No. Until then, only people with an account see them.

## Rules that must always hold
1. An amendment is always settled before the proposal that it amends.
2. A proposal falls only with a traceable chain back to a vote or a withdrawal.
3. The final text has exactly the changes that were carried at every level above them.
4. Nothing takes effect without what it depends on, or together with something that it conflicts with.
5. The wording that's voted on is the wording that the chair was given.
6. Once a proposal is settled, its result never changes.
7. While any proposal is open, there's a next vote.
