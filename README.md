# quorum
A Stet package that tallies a division of an assembly or a society's meeting, and says whether the question was carried, lost, tied or void. It counts the quorum, unless you call a marked opt-out that presumes it. Either way, a question is void if its voters, tellers and chair fall below the floor.

Add it to your program, where DIR is this folder:

    stet add DIR clerks/quorum

```stet
import clerks/quorum { Division, Member, StandingOrders }

fn main() {
  orders = StandingOrders { quorum: 4, floor: 6 }
  division = Division {
    ayes: [Member(11), Member(12), Member(13)],
    noes: [Member(14)],
    tellers: [Member(15), Member(16)],
    chair: Member(1),
  }

  tally = division.tally(orders, :status_quo)
  Console.print("{tally}")  // Ayes 3, noes 1: carried
}
```

A `Member` is a number on your roll. The `quorum` is the fewest ayes and noes together. The `floor` is the fewest participants: voters, tellers and chair, with each member counted once.

A `Tally` has the `ayes`, the `noes`, the `participants`, any `casting_vote`, `is_quorum_presumed` and the `outcome`, which is `:carried`, `:lost`, `:tied`, `:void(:below_floor)` or `:void(:no_quorum)`. If a member is recorded twice in one lobby, or in both, the call fails with `VotedTwice { member }`.

## Ties
| Rule | The chair's casting vote |
|-|-|
| `:chair_casts(:aye)`, `:chair_casts(:no)` | The side that the chair chose |
| `:status_quo` | No |
| `:denison(effect)` | Speaker Denison's rule: aye if the question `:continues_debate`, and no if it `:ends_debate`, `:amends` or `:decides_finally` |
| `:no_casting_vote` | None, so the outcome is `:tied` |

A chair who has already voted still gets the casting vote, and a division with no votes counts as a tie. Where your orders don't allow that, use `:no_casting_vote`.

To ask the chair only when there's a tie, tally with `:no_casting_vote`, and if that's `:tied`, tally again with `:chair_casts`.

## Presuming a quorum
`division.tally_presuming_quorum(orders, rule)` accepts a division with fewer votes than the quorum, and marks the tally as presumed. If someone challenges the quorum, set the division's `is_quorum_challenged`, and it's counted as usual. demo/main.stet shows both modes.

A strict assembly can ban the call in its project's package.stet. Any program or library there that makes it then doesn't build.

    limits
      nobody may use clerks/quorum.Division.tally_presuming_quorum

A block that names a path, such as `limits src/main.stet`, bans the call only there. So if your package.stet already has such blocks, add the `nobody` line to each, and give every other program and library a block too.

## What's proved
These hold in both modes, for every division, standing orders and rule:
- The reported ayes and noes equal the votes recorded. A casting vote is never added to them.
- No member number is counted twice in the ayes, the noes or the participants. A division is refused exactly when a member has two votes in it, and the failure names such a member. One who has several parts is one participant.
- A question is void whenever its participants are below the floor.
- Otherwise it's void exactly when its voters are below the quorum and the quorum isn't presumed.
- A quorum is presumed, and the tally's `is_quorum_presumed` is set, exactly when you ask for that and nobody has challenged it.
- A question that isn't void goes to the side with more votes. Only a tie gets a casting vote, which is the one in the table above.
- Presuming a quorum never changes an outcome that wasn't void.
- Once the quorum is challenged, both calls give the same tally.
- A printed tally gives its ayes, its noes and its outcome, with the reason if it's void. It says "on the chair's casting vote" exactly when there was one, and "(quorum presumed)" exactly when it was.
- A tally always finishes, and doesn't panic, given enough memory.

The proofs start from the division and the orders that you pass in. Nothing checks that a number is on your roll, that a challenge was recorded, or that the quorum and the floor are the ones in your standing orders. So the ban doesn't stop a program from passing a quorum of 0.

## What's only tested
The wording of a `VotedTwice` failure is only tested.

The ban and a tally's read-only fields aren't proved. The compiler enforces them when it builds your program, and the scripts in test/ add the package to a new program to check that:
- The example above runs, and prints what its comment says.
- The ban above refuses `tally_presuming_quorum` and allows `tally`, as does `nobody may use other opt-outs`.
- The ban above also reaches a second command, a helper module and a library, in src/ or outside it.
- The program can't leave the quorum or the floor out of its orders.
- The program can't make a `Tally` or alter one, and has no third way to tally a division.

To check all of this, run `stet prove --thorough` and then `stet test --thorough --scripts`.
