# quorum
A Stet package that tallies a division of an assembly or a society's meeting, and says whether the question was carried, lost, tied or void, by a simple or a special majority. It counts the quorum, unless you call a marked opt-out that presumes it. Either way, a question is void if its voters, tellers and chair fall below the floor.

Add it to your program, where DIR is this folder:

    stet add DIR clerks/quorum

```stet
import clerks/quorum { Division, Member, StandingOrders }

fn main() {
  orders = StandingOrders { quorum: 4, floor: 6 }
  division = Division {
    ayes: [Member(11), Member(12), Member(13)],
    noes: [Member(14)],
    tellers: [Member(15), Member(16)],
    chair: Member(1),
  }

  tally = division.tally(orders, :status_quo)
  Console.print("{tally}")  // Ayes 3, noes 1: carried
}
```

A `Member` is a number on your roll. The `quorum` is the fewest voters, who are those in the `ayes` and the `noes`. The `floor` is the fewest participants: voters, tellers and chair, with each member counted once.

A division may list `abstainers`, who were present but count toward neither the quorum nor the floor. It may also give the `roll`, so that a number that isn't on it is refused. A member who is listed twice in either counts once, and an empty roll is still a roll.

A `Tally` has the `ayes`, the `noes`, the `ayes_by_proxy`, the `noes_by_proxy`, the `abstentions`, the `participants`, any `casting_vote`, `is_quorum_presumed` and the `outcome`, which is `:carried`, `:lost`, `:tied`, `:void(:below_floor)` or `:void(:no_quorum)`.

## Refusals
A call fails in these cases, even if the question would be void. Each failure prints as a sentence. If several apply, you get one of them.

| Failure | Why |
|-|-|
| `VotedTwice { member }` | The member is recorded twice in one lobby, or in both, in person or by proxy |
| `VotedAndAbstained { member }` | The member both votes, in person or by proxy, and abstains |
| `NotOnRoll { member }` | A roll is given, and this voter, abstainer, teller, chair, or giver or holder of any proxy isn't on it |
| `NoRoll {}` | The base is `:all_members`, and no roll is given |
| `ShareNotAllowed { share }` | The share isn't one that's [allowed](docs/special-majorities.md) |

## Ties
Under a simple majority, the rule that you name settles a tie.

| Rule | The chair's casting vote |
|-|-|
| `:chair_casts(:aye)`, `:chair_casts(:no)` | The side that the chair chose |
| `:status_quo` | No |
| `:denison(effect)` | Speaker Denison's rule: aye if the question `:continues_debate`, and no if it `:ends_debate`, `:amends` or `:decides_finally` |
| `:no_casting_vote` | None, so the outcome is `:tied` |

A chair who has already voted still gets the casting vote, and a division with no votes counts as a tie. Where your orders don't allow that, use `:no_casting_vote`.

To ask the chair only when there's a tie, tally with `:no_casting_vote`, and if that's `:tied`, tally again with `:chair_casts`.

## Presuming a quorum
`division.tally_presuming_quorum(orders, rule)` accepts a division with fewer voters than the quorum, and marks the tally as presumed. If someone challenges the quorum, set the division's `is_quorum_challenged`, and it's counted as usual. demo/main.stet shows both modes.

## Banning a presumed quorum
A strict assembly can ban the call in its project's package.stet. Whatever the ban reaches doesn't build if it makes the call, and can still count a quorum.

    limits
      only deps/clerks.quorum may use clerks/quorum.Division.tally_presuming_quorum

deps/clerks.quorum is this package's own folder, so the line allows none of your code. This block has no path, so it reaches every command and library in the project, including later ones.

If your package.stet has blocks that name paths, or you've added this package under a second name, that ban isn't enough. Follow [Where a ban reaches](docs/bans.md).

## More
- [Special majorities](docs/special-majorities.md)
- [Proxies](docs/proxies.md)
- [Reading a saved division](docs/saved-divisions.md)
- [Upgrading](docs/upgrading.md)

## What's proved
These hold in both modes, for every division, standing orders, rule and majority. Refusals come first, so a division that's refused has no tally, and isn't void.
- A division is refused exactly when a case under Refusals applies. The failure gives a true reason, and any member or share that it names is at fault.
- The reported ayes and noes equal the votes recorded: those in person, and one for each proxy whose holder is in that lobby. The tally gives how many of each were by proxy. A casting vote is never added to them.
- No member number is counted twice in the ayes, the noes, the abstentions, the participants or any base, whether in person or by proxy. So a teller who also votes is one participant. A chair who voted keeps the casting vote, though.
- Given a roll, a division that names any number outside it is refused, even if that number is only in an unused proxy.
- If a division has a tally without a roll, it has the same tally with any roll that has all its numbers.
- A question is void whenever its participants are below the floor.
- A question that reaches the floor is void exactly when its voters in person are below the quorum and the quorum isn't presumed.
- Neither abstaining nor proxies ever rescue a void question.
- A quorum is presumed, and the tally's `is_quorum_presumed` is set, exactly when you ask for that and nobody has challenged it.
- Under a simple majority, a question that isn't void goes to the side with more votes. Only a tie gets a casting vote, which is the one in the table under Ties.
- Under a special majority, a question is carried exactly when it isn't void, has an aye, and its ayes meet the share. Otherwise it's void or lost, and it never gets a casting vote. The tally gives the size of the base and the fewest ayes that would do.
- A special majority never carries a question unless it has more ayes than noes.
- Presuming a quorum never changes an outcome that wasn't void.
- Once the quorum is challenged, both calls give the same tally.
- A printed tally gives its ayes and its noes, each with any number by proxy, then any abstentions and its outcome, with the reason if it's void. It gives the ayes needed, the share and the base exactly when there's a special majority and the question isn't void. It says "on the chair's casting vote" exactly when there was one, and "(quorum presumed)" exactly when it was.
- A tally always finishes, and doesn't panic, given enough memory.

The proofs start from the division and the orders that you pass in. Unless you give the roll, any number counts as a member. Even with the roll, a number that's mistyped as another member's is taken for that member.

Nothing checks that a challenge was recorded, that a proxy was really given, or that the quorum, the floor and the majority are the ones in your standing orders. So the ban doesn't stop a program from passing a quorum of 0.

## What's only tested
The wording of the failures is only tested. So is speed: test/million.sh tallies a million members against each base, with and without proxies, under a generous time limit.

The ban and a tally's read-only fields aren't proved. The compiler enforces them when it builds your program, and the scripts in test/ add the package to a new program to check that:
- The examples here and in docs/ run, and print what their comments say.
- Reading a saved division as docs/ shows refuses a misspelling of each part that may be left out.
- The ban refuses `tally_presuming_quorum` and allows `tally`, as does `nobody may use other opt-outs`.
- In a block with no path, the ban and its older `nobody` form both reach a second command, a helper module and a library, in src/ or outside it. Both refuse a presumed quorum under a special majority.
- In a project made from the starter for a tool or a page, the ban reaches later commands, in src/ or outside it. In a tool's, it misses a later library or page, and the steps in docs/bans.md cover each. The library is built for C.
- The ban for a second name refuses the call through either name, in a command, a library and a page whose block has it, and in later commands once the copy is named. It also refuses `system.any_path`, until a line allows that.
- The program can't leave the quorum or the floor out of its orders.
- The program can't make a `Tally` or alter one, and has no third way to tally a division.

To check all of this, run `stet prove --thorough` and then `stet test --thorough --scripts`.
