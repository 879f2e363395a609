# Notes

## Open questions
None.

## Rules that must always hold
1. The ayes and noes that are reported are the votes that were recorded, in person or by proxy. A proxy is a vote in the lobby where its holder voted in person, and otherwise adds nothing to any count.
2. No member is counted twice in the votes, in the abstentions, toward the floor or in any base, whether in person or by proxy. This concerns the counts, so a chair who voted keeps the casting vote.
3. Unless the quorum is presumed, a question is decided only if its voters in person reach the quorum.
4. In any mode, a question whose voters in person, tellers and chair fall below the floor is void.
5. Under a simple majority, a question that isn't void goes to the side with more votes. The chair's casting vote settles only a tie, by the rule that the caller names.
6. A quorum is never presumed unless the caller asks for it and nobody has challenged it, and the result says when it was.
7. Under any majority, a program can presume a quorum only through `tally_presuming_quorum`, which is a marked opt-out. Wherever README says that a ban reaches, nothing can make that call, and everything can still call `tally`. A ban that assemblies have already copied keeps refusing all that it did.
8. Standing orders have no default quorum or floor.
9. Another program gets a `Tally` only by tallying a division, and can't alter it.
10. A printed tally gives its votes and its outcome, and says whenever a side had proxy votes, there were abstentions, there was a casting vote or the quorum was presumed. If a special majority decided it, it gives the ayes needed, the share and the base.
11. Under a special majority, a question is carried exactly when it isn't void, and has an aye, and its ayes meet the share. If it's neither carried nor void, it's lost, and there's never a casting vote.
12. Abstaining never rescues a void question.
13. Given a roll, a division that names any number outside it is refused, in either mode and even if it would be void. That includes the giver and the holder of every proxy, used or not.
14. Proxies never rescue a void question. They count toward neither the quorum nor the floor, and add no participants.
15. A division with no proxies gets the answer and the line that it got before there were proxies.
16. Proxies need no roll. A division that has a tally without a roll has the same one with any roll that has all its numbers.
17. A proxy vote whose giver also votes, abstains or has a second proxy vote is refused. An unused proxy is checked only against the roll.
18. A teller or the chair may vote by proxy, and is present once.
19. A division that leaves out the challenge is unchallenged. README's way to read a saved division refuses a name that it doesn't know.

## Other rules
- A division that's below both the floor and the quorum is reported as below the floor.
- A void tally still reports its ayes and noes, how many of each were by proxy, its abstentions and its participants, and under a special majority, the size of the base and the ayes needed. Its printed line leaves out those last two.
- A tally is marked as presumed whenever its quorum wasn't counted, even if enough members voted or the question is void. The mark comes last in the printed line.
- A division needs a chair, but may have any number of tellers, including none. The chair may be a teller, and a teller who is listed twice counts once.
- A teller or the chair may vote, and counts toward the quorum only by voting in person.
- A teller or the chair may abstain, and still counts toward the floor. A chair who abstained, or who voted by proxy, keeps the casting vote.
- A casting vote carries none of the proxies that the chair holds.
- A quorum or a floor of 0 is accepted.
- A share is printed as given, and isn't reduced.
- A million members tally in about a second.
