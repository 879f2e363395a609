# Reviews

## 2027-01-07, at 7249089 (proxy votes)
**No bug found.**

### What was tried
Each of these ran in another project that added the package.
- The ticket's six cases, which print the lines that it gives.
- 300,000 random divisions, in both modes, with every rule and base, proxies, abstainers, rolls and repeated numbers. About 9,000 were ties and 117,000 were refused. Each line and refusal matched a separate model that uses exact fractions.
- Proxies held by their own giver, in a cycle, listed twice, or given or held by the chair. Also an empty roll, the largest quorum, and the largest and smallest integers as members and in shares.
- A million members: tied, nearly all by one holder's proxies, in a chain of proxies, and with the last vote repeated. No tally took over 0.5 s, however the numbers were spaced.
- Getting round README's ban by a constant, a default, a `where`, a stored function, a closure, a type's `text`, or another package that was granted the call. None builds, and nor does a `Tally` made by hand or given a JSON format.
- An endless loop, in a scratch copy of the package. `stet prove` rejects it.

### For the owner to decide
README.md or NOTES.md names each of these, so none is counted as a bug, but each could hurt a user. The worst is first. The quorum is 20 and is counted, the floor is 10, the tellers are 91 and 92, and the chair is 100 and would cast aye.

1. **A mistyped holder can reverse a result without warning, even with a roll** (open question 4). Take the ticket's case 1, which is carried 13 to 12, and give the roll 1–100. With the holder typed as 1001 and not 1, it prints `Ayes 10, noes 12: lost`. A voter or a giver with that number is refused. Should a holder who isn't on the roll be refused too?
2. **Without a roll, any number can give a proxy.** With ayes 1–10 and noes 11–22, proxies to member 1 from the made-up numbers 1300–1302 print `Ayes 13 (3 by proxy), noes 12: carried`. Unlike a voter, a giver isn't seen in the lobby. Should proxies need a roll?
3. **One stale proxy stops the whole tally** (open question 1). In case 1, if member 22, who voted no, had also given a proxy to member 1, the division is refused with `member 22 is recorded as voting more than once`. That's safe, but the clerk has to remove each such proxy, and is told of one at a time.
4. **A teller's or the chair's proxy vote doesn't add to those present** (open question 3), though the ticket says that each proxy vote does. Ayes 1–15, noes 16–21 and teller 91's proxy to member 1 print `Ayes 16 (1 by proxy), noes 6: carried; ayes needed 16 (at least 2/3 of 24 present)`. By the ticket's words alone, the base would be 25 and the question lost. The program keeps the earlier rule that nobody counts twice in a base.

Two more gaps were tried, which the owner settled in the ticket for special majorities. A quorum of 0 decides a thin question with no mark, whatever the ban, and a chair who voted still has the casting vote.

## 2027-01-07, at 62a9616 (a second look: the ban, upgrades and other hosts)
**No bug found.**

### What was tried
The review above tried the arithmetic natively, and ways round the ban in source code. This one tried what lies around those.
- **Earlier versions.** 500,000 random divisions with no proxies got the same line, participants and refusal as at cfc2f43, before proxies. Without their abstainers, roll and special majority, they also matched 3819aa6.
- **Upgrading.** A program written for 3819aa6 builds after each upgrade. The division that it saved, as bytes and as JSON, reads back the same.
- **Known answers, from JavaScript and Wasm.** 20,000 divisions with proxies were built to have exactly the ayes needed or one fewer, and to meet the quorum and the floor exactly or miss by one. Every line was right in both. A quorum that's negative, fractional, NaN or missing is refused.
- **Sizes.** Lists of a million tellers, repeated abstainers or unused proxies took under 0.3 s, and ten million under 5 s. A house of 650 tallies 10,000 divisions in 0.4 s. A million members take 0.6 s in Wasm and 2.5 s in JavaScript.
- **The ban.** It holds under `run`, `eval`, `build --dev` and `release`, and in libraries for Stet, JavaScript, Wasm, Python and Rust. It holds in a page's own block, and against the second copy that another package brings with it. If the package was added under another name, the ban is an error, and isn't ignored.
- **Altering a `Tally`** by `swap`, `take` or a new method, or giving it a format through a record or a `distinct` type. None builds.
- `stet release --scripts` passes in a fresh clone.

### For the owner to decide
These are in addition to the four above, and the worst is first. In 1 and 2, the quorum is 4, the floor is 2, member 2 votes aye, member 1 is the chair, and the call is `tally_presuming_quorum`.

1. **In a project made from a starter, the ban misses a program that's added later.** The starters for a tool, a page and a full-stack app all have blocks with paths, so README's `limits` block is an error there, and README says to put the `nobody` line in each block. Do that in a new tool, and later run `stet new src/minutes tool`. The new command has no block, so it's released, and prints `Ayes 1, noes 0: carried (quorum presumed)`. Only the release's list of risks mentions it. Adding a page to a project that has README's block ends the same way, if you narrow the block as the compiler advises. README does say to give every program a block, so this isn't counted as a bug, but rule 7 in NOTES.md then depends on someone remembering to. Should README give a ban that reaches later programs? In the tool's block, `only deps/clerks.quorum may use clerks/quorum.Division.tally_presuming_quorum` refused the new command, and still allowed `tally`. It wasn't tried on pages or libraries.
2. **The ban misses a copy that's added under a second name.** With README's ban in place, run `stet add DIR other/quorum`, as one might to keep an old version beside the new. A program that imports `other/quorum` builds, and prints the same line as in 1. README doesn't mention this. It isn't counted as a bug, since Stet takes that for another package, and adding it shows in package.stet, as removing the ban would. `nobody may use other opt-outs` refuses it. Should README recommend that line too?
3. **A challenge under a misspelled name is dropped.** `is_quorum_challenged` defaults to false, and `json.decode` and JavaScript callers skip fields that they don't know. Presume a quorum of 20, with a floor of 3, ayes 1 and 2, no 3 and chair 100. A division read from JSON with `"is_quorum_challenged":true` is void, but with `"quorum_challenged":true` it prints `Ayes 2, noes 1: carried (quorum presumed)`. README says that nothing checks that a challenge was recorded, and the line is still marked. Should a caller who presumes a quorum have to say whether it was challenged?
