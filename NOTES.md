# Notes

## Rules that must always hold
1. The ayes and noes that are reported are the votes that were recorded, in person or by proxy. A proxy is a vote in the lobby where its holder voted in person, and otherwise adds nothing to any count.
2. No member is counted twice in the votes, in the abstentions, toward the floor or in any base. So a proxy vote is refused if its giver also votes, abstains or has a second proxy vote, and a teller or the chair who votes by proxy is present once. This concerns the counts, so a chair who voted keeps the casting vote.
3. In any mode, a question is void if its voters in person, tellers and chair fall below the floor. Unless the quorum is presumed, it's also void if its voters in person fall below the quorum. Abstentions and proxies count toward neither, so they add no participants and never rescue a void question.
4. Under a simple majority, a question that isn't void goes to the side with more votes. The chair's casting vote settles only a tie, by the rule that the caller names.
5. Under a special majority, a question that isn't void is carried if it has an aye and its ayes meet the share, and is otherwise lost. There's never a casting vote.
6. Given a roll, a division that names any number outside it is refused, in either mode and even if it would be void. That includes the giver and the holder of every proxy, and is the only check on an unused one. Proxies need no roll, and a division that has a tally without a roll has the same one with any roll that has all its numbers.
7. A quorum is never presumed unless the caller asks for it and nobody has challenged it, and the result says when it was. A division that leaves out the challenge is unchallenged, so the way that docs/saved-divisions.md shows to read a saved division refuses a name that it doesn't know.
8. Under any majority, a program can presume a quorum only through `tally_presuming_quorum`, which is a marked opt-out. Wherever README.md or docs/bans.md says that a ban reaches, nothing can make that call, and everything can still call `tally`. A ban that assemblies have already copied keeps refusing all that it did.
9. Standing orders have no default quorum or floor.
10. Another program gets a `Tally` only by tallying a division, and can't alter it.
11. A printed tally gives its votes and its outcome, and says whenever a side had proxy votes, there were abstentions, there was a casting vote or the quorum was presumed. If a special majority decided it, it gives the ayes needed, the share and the base.

## Other rules
- A division that's below both the floor and the quorum is reported as below the floor.
- A void tally still reports its abstentions and its participants.
- A division needs a chair, but may have any number of tellers, including none. The chair may be a teller, and a teller who is listed twice counts once.
- A teller or the chair who abstains still counts toward the floor. A chair who abstained, or who voted by proxy, keeps the casting vote.
- A casting vote carries none of the proxies that the chair holds.
- A quorum or a floor of 0 is accepted.
- In the printed line, a share is as given and isn't reduced, and the mark of a presumed quorum comes last.
- A million members tally in about a second.
