# Upgrading
Follow each section that applies to you. The latest change is first.

## If you copied the ban that begins with `nobody`
`nobody may use clerks/quorum.Division.tally_presuming_quorum` refuses all that it did. In a block with no path, that's every command and library. In a block with a path it misses a command that's added later, so replace it with the `only` line in [README.md](../README.md#banning-a-presumed-quorum). Either way, it misses a copy under [a second name](bans.md#if-the-package-has-a-second-name).

## If you used this package before every proxy was checked against the roll
A division that gives a roll is now refused, with `NotOnRoll`, if an unused proxy's giver or holder isn't on it. That proxy used to be ignored, so a saved division that once had a tally may now be refused. Correct the number, or take the proxy off the list. A division with no roll, or with every number on its roll, gives the same answer and line.

## If you used this package before proxies
A division with no proxies gives the same answer and line, and there are no new failures. A pattern that lists every field of a `Division` or a `Tally` has to end with `..`. If you add a tally's `ayes` and `noes` to find how many voted in person, subtract those by proxy.

## If you used this package before special majorities
Your calls give the same answers and lines, and your ban also covers special majorities. Two kinds of code have to change, and the compiler points out both:
- **Code that takes `VotedTwice` to be the only failure.** That's a `fails VotedTwice` list, a `catch e` that reads `e.member`, or a `match e` with no other arm. Add the other four failures, or handle them. They can't happen until you give abstainers, a roll or a special majority.
- **A pattern that lists every field of a `Division` or a `Tally`.** End it with `..`.
