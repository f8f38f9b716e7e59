# Notes

## Open questions about the spec
- **Which inserted lines are "unrelated"?** Taken to mean any line but a copy of the flagged one. A copy can make the match ambiguous, and the spec then wants the question asked again.
- **What expires?** Only a wait. An excuse and a "fix" last until their line changes.
- **Is a line that was deleted in one place and written in another the same line?** Text can't tell that from a move. If the file has the line exactly once, before and after, it counts as moved and keeps its verdict.

## Rules that must always hold
1. Inserting unrelated lines above a warning never loses its verdict.
2. One old verdict never excuses two new warnings.
3. If the flagged line changes beyond spacing, I'm asked again.
4. If it's unclear which warning a verdict belongs to, I'm asked again.
5. I'm asked about every warning that has no verdict or whose wait is over, and about no other.
6. Every warning that disappears is reported, and none that's still there.
7. A verdict that the screen has accepted isn't lost to a crash, a second copy of the program or an incomplete warning list.
