# Reviews

## 2027-01-07, at 7249089 (proxy votes)
**No bug found.**

### What was tried
Each of these ran in another project that added the package.
- The ticket's six cases, which print the lines that it gives.
- 300,000 random divisions, in both modes, with every rule and base, proxies, abstainers, rolls and repeated numbers. About 9,000 were ties and 117,000 were refused. Each line and refusal matched a separate model that uses exact fractions.
- Proxies held by their own giver, in a cycle, listed twice, or given or held by the chair. Also an empty roll, the largest quorum, and the largest and smallest integers as members and in shares.
- A million members: tied, nearly all by one holder's proxies, in a chain of proxies, and with the last vote repeated. No tally took over 0.5 s, however the numbers were spaced.
- Getting round README's ban by a constant, a default, a `where`, a stored function, a closure, a type's `text`, or another package that was granted the call. None builds, and nor does a `Tally` made by hand or given a JSON format.
- An endless loop, in a scratch copy of the package. `stet prove` rejects it.

### For the owner to decide
README.md or NOTES.md names each of these, so none is counted as a bug, but each could hurt a user. The worst is first. The quorum is 20 and is counted, the floor is 10, the tellers are 91 and 92, and the chair is 100 and would cast aye.

1. **A mistyped holder can reverse a result without warning, even with a roll** (open question 4). Take the ticket's case 1, which is carried 13 to 12, and give the roll 1–100. With the holder typed as 1001 and not 1, it prints `Ayes 10, noes 12: lost`. A voter or a giver with that number is refused. Should a holder who isn't on the roll be refused too?
2. **Without a roll, any number can give a proxy.** With ayes 1–10 and noes 11–22, proxies to member 1 from the made-up numbers 1300–1302 print `Ayes 13 (3 by proxy), noes 12: carried`. Unlike a voter, a giver isn't seen in the lobby. Should proxies need a roll?
3. **One stale proxy stops the whole tally** (open question 1). In case 1, if member 22, who voted no, had also given a proxy to member 1, the division is refused with `member 22 is recorded as voting more than once`. That's safe, but the clerk has to remove each such proxy, and is told of one at a time.
4. **A teller's or the chair's proxy vote doesn't add to those present** (open question 3), though the ticket says that each proxy vote does. Ayes 1–15, noes 16–21 and teller 91's proxy to member 1 print `Ayes 16 (1 by proxy), noes 6: carried; ayes needed 16 (at least 2/3 of 24 present)`. By the ticket's words alone, the base would be 25 and the question lost. The program keeps the earlier rule that nobody counts twice in a base.

Two more gaps were tried, which the owner settled in the ticket for special majorities. A quorum of 0 decides a thin question with no mark, whatever the ban, and a chair who voted still has the casting vote.
