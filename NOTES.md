# Notes

## Open questions
1. **Do the tellers and the chair count toward the quorum?** SPEC.md counts it from those "present and voting", and names the tellers and the chair only for the floor. So the quorum is ayes plus noes, and a teller or the chair counts toward it only by voting. This is the stricter reading. An assembly whose quorum includes them can set its floor to that number.
2. **May a teller or the chair also vote?** Assemblies differ, so it's accepted, and that member counts once toward the floor. A chair who voted still has the casting vote, which is reported apart from the ayes and noes. Where the orders forbid that second vote, the caller names the rule that gives none.
3. **Is a division with no votes a tie?** It's treated as one. So with the quorum presumed, and enough tellers to reach the floor, the chair's casting vote alone can carry a question.

## Rules that must always hold
1. The ayes and noes that are reported are the votes that were recorded.
2. No member is counted twice, in the votes or toward the floor.
3. Unless the quorum is presumed, a question is decided only if its voters reach the quorum.
4. In any mode, a question whose voters, tellers and chair fall below the floor is void.
5. A question that isn't void goes to the side with more votes. The chair's casting vote settles only a tie, by the rule that the caller names.
6. A quorum is never presumed unless the caller asks for it and nobody has challenged it, and the result says when it was.
7. A program can presume a quorum only through `tally_presuming_quorum`, which is a marked opt-out. README's ban covers every program and library in a project, and they can all still call `tally`.
8. Another program gets a `Tally` only by tallying a division, and can't alter it.
9. A printed tally gives its votes and its outcome, and says whenever there was a casting vote or the quorum was presumed.

## Other rules
- A division that's below both the floor and the quorum is reported as below the floor.
- A void tally still reports its ayes, noes and participants.
- A tally is marked as presumed whenever its quorum wasn't counted, even if enough members voted or the question is void.
- A division needs a chair, but may have any number of tellers, including none. The chair may be a teller, and a teller who is listed twice counts once.
- A member who is present and abstains isn't recorded, and counts toward neither the quorum nor the floor, unless they tell or take the chair.
