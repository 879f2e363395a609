# Notes

## Open questions
1. **Do the tellers and the chair count toward the quorum?** SPEC.md counts it from those "present and voting", and names the tellers and the chair only for the floor. So the quorum is ayes plus noes, and a teller or the chair counts toward it only by voting. This is the stricter reading. With a quorum of 40, 35 voters, 4 tellers and the chair are void. An assembly whose quorum includes them has to set its floor to that number and lower its quorum too, and then has no lower floor for a presumed quorum. The alternative is a setting in the standing orders.
2. **May a teller or the chair also vote?** Assemblies differ, so it's accepted, and that member counts once toward the floor. A chair who voted still has the casting vote, which is reported apart from the ayes and noes. So a chair can vote aye to turn 1 to 2 into a tie, and then carry it. Where the orders forbid that second vote, the caller has to name the rule that gives none. If SPEC.md's "no member is counted twice" forbids it, the alternative is to leave such a tie unsettled.
3. **Is a division with no votes a tie?** It's treated as one. So with the quorum presumed, and enough tellers to reach the floor, the chair's casting vote alone can carry a question. The alternative is to make it void.
4. **Should a quorum or a floor of 0 be refused?** Both are accepted, as SPEC.md sets no minimum. So `tally` with a quorum of 0 decides whatever a presumed quorum would, unmarked and despite a ban, and if the floor is 0 too, the chair alone can carry a question. Refusing 0 would catch a number that was never filled in, but not a quorum of 1.
5. **Should the package check members against a roll?** It has none, so any number counts as a member, and a mistyped one can hide a second vote or make up a quorum. The alternative is to take the roll as an argument, and refuse a number that isn't on it.

## Rules that must always hold
1. The ayes and noes that are reported are the votes that were recorded.
2. No member is counted twice, in the votes or toward the floor.
3. Unless the quorum is presumed, a question is decided only if its voters reach the quorum.
4. In any mode, a question whose voters, tellers and chair fall below the floor is void.
5. A question that isn't void goes to the side with more votes. The chair's casting vote settles only a tie, by the rule that the caller names.
6. A quorum is never presumed unless the caller asks for it and nobody has challenged it, and the result says when it was.
7. A program can presume a quorum only through `tally_presuming_quorum`, which is a marked opt-out. README's ban covers every program and library in a project, and they can all still call `tally`.
8. Standing orders have no default quorum or floor.
9. Another program gets a `Tally` only by tallying a division, and can't alter it.
10. A printed tally gives its votes and its outcome, and says whenever there was a casting vote or the quorum was presumed.

## Other rules
- A division that's below both the floor and the quorum is reported as below the floor.
- A void tally still reports its ayes, noes and participants.
- A tally is marked as presumed whenever its quorum wasn't counted, even if enough members voted or the question is void.
- A division needs a chair, but may have any number of tellers, including none. The chair may be a teller, and a teller who is listed twice counts once.
- A member who is present and abstains isn't recorded, and counts toward neither the quorum nor the floor, unless they tell or take the chair.
