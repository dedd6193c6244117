# Notes

## Open questions about the spec
- **What follows a transfer that's too large?** The spec says that it's flagged and never silently
  reduced. Here it's carried exactly as written: the receivers get all that the deed names, and the
  giver is left with a negative share, so the total stays one. Who really loses is for the notary.
- **Does a deficit pass on?** Here it does. Someone who is at -1/6 and leaves all of their share
  leaves -1/6, and that transfer is flagged too.
- **What if the documents contradict each other about an illegible fraction?** Then they force no
  single value. Here no document wins: the fraction stays unknown, and the lines are flagged.

## Rules that must always hold
1. All shares, including unresolved ones, always total exactly one.
2. Shares are exact. What a transfer takes from its giver is what its receivers get, with nothing
   rounded, and nobody else's share moves.
3. A transfer larger than its giver's holding is flagged, and never silently reduced.
4. An illegible fraction is filled in only when the documents force a single value.
5. A line that can't be understood stops the run. It's never skipped or guessed at.
