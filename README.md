# quorum
This Stet package is for the clerks of assemblies and societies. You give it the record of a division, which is the ayes, the noes, the tellers and the chair. It says whether the question was carried, lost, tied or void, and prints a line for the minutes.

It counts the quorum unless you ask it to presume one, as many standing orders allow. Even then, a question is void if the voters, tellers and chair together fall below a floor that you set.

## Tallying a division
Add the package to your program, where DIR is this folder:

    stet add DIR clerks/quorum

```stet
import clerks/quorum { Division, Member, StandingOrders }

fn main() {
  orders = StandingOrders { quorum: 4, floor: 6 }
  division = Division {
    ayes: [Member(11), Member(12), Member(13)],
    noes: [Member(14)],
    tellers: [Member(15), Member(16)],
    chair: Member(1),
  }

  tally = division.tally(orders, :status_quo)
  Console.print("{tally}")  // Ayes 3, noes 1: carried
}
```

A `Member` is a number on your roll. The `quorum` is the fewest voters who can decide a question, and the voters are those in the `ayes` and the `noes`. The `floor` is the fewest participants, who are the voters, the tellers and the chair, each counted once. `:status_quo` is your rule for [a tie](#ties).

The tally's `outcome` is `:carried`, `:lost`, `:tied`, `:void(:below_floor)` or `:void(:no_quorum)`. You can also read its `ayes`, `noes`, `abstentions`, `participants`, `casting_vote` and `is_quorum_presumed`.

A division may also list `abstainers`, who were present but count toward neither the quorum nor the floor. It may give the `roll` too, so that a number that isn't on it is refused. A member who is listed twice in either counts once, and an empty roll is still a roll.

## Presuming a quorum
If your orders presume a quorum until someone challenges it, call `tally_presuming_quorum`. It accepts fewer voters than the quorum, and marks the tally as presumed. Here three members vote, and the quorum is 20.

```stet
import clerks/quorum { Division, Member, StandingOrders }

fn main() {
  orders = StandingOrders { quorum: 20, floor: 6 }
  division = Division {
    ayes: [Member(11), Member(12)],
    noes: [Member(13)],
    tellers: [Member(15), Member(16)],
    chair: Member(1),
  }

  presumed = division.tally_presuming_quorum(orders, :status_quo)
  Console.print("{presumed}")  // Ayes 2, noes 1: carried (quorum presumed)

  challenged = Division { ..division, is_quorum_challenged: true }
  counted = challenged.tally_presuming_quorum(orders, :status_quo)
  Console.print("{counted}")  // Ayes 2, noes 1: void, as there is no quorum

  one_fewer = Division { ..division, noes: [] }
  too_few = one_fewer.tally_presuming_quorum(orders, :status_quo)
  Console.print("{too_few}")  // Ayes 2, noes 0: void, as voters, tellers and chair are below the floor (quorum presumed)
}
```

The first question is carried, since its six participants reach the floor. In the second, someone has challenged the quorum, so it's counted as usual. You have to record that by setting `is_quorum_challenged`, since a division that leaves it out is unchallenged. The third has only five participants, and the floor applies even to a presumed quorum. demo/main.stet shows both calls side by side.

### Banning a presumed quorum
A strict assembly can ban the call in its project's package.stet. Whatever the ban reaches doesn't build if it makes the call, and can still count a quorum.

    limits
      only deps/clerks.quorum may use clerks/quorum.Division.tally_presuming_quorum

deps/clerks.quorum is this package's own folder, so the line allows none of your code. This block has no path, so it reaches every command and library in the project, including later ones.

If your package.stet has blocks that name paths, as the starters for a tool and a page do, you can't add this block, and the line by itself can miss some of what you build. The ban also misses a copy of this package under a second name. [Where a ban reaches](docs/bans.md) gives the steps for both.

## Ties
Under a simple majority, the rule that you name settles a tie.

| Rule | The chair's casting vote |
|-|-|
| `:chair_casts(:aye)`, `:chair_casts(:no)` | The side that the chair chose |
| `:status_quo` | No |
| `:denison(effect)` | Speaker Denison's rule: aye if the question `:continues_debate`, and no if it `:ends_debate`, `:amends` or `:decides_finally` |
| `:no_casting_vote` | None, so the outcome is `:tied` |

A chair who has already voted still gets the casting vote, and a division with no votes counts as a tie. Where your orders don't allow that, use `:no_casting_vote`.

To ask the chair only when there's a tie, tally with `:no_casting_vote`, and if that's `:tied`, tally again with `:chair_casts`.

## If you need more
- [Special majorities](docs/special-majorities.md) shows how to ask for a share, such as two thirds, of those voting, of those present or of all members.
- [Proxies](docs/proxies.md) shows how to record votes by proxy. Give the roll if you can, since a mistyped number can change the outcome without warning.
- [Reading a saved division](docs/saved-divisions.md) shows how to read one from JSON. Don't use `json.decode`, which skips a misspelled name and so can lose a challenge.
- [Upgrading](docs/upgrading.md) says what to change if you used an earlier version, or copied its ban.

## Refusals
Either call fails in these cases, even if the question would be void. Each failure prints as a sentence. If several apply, you get one of them.

| Failure | Why |
|-|-|
| `VotedTwice { member }` | The member is recorded twice in one lobby, or in both, in person or by proxy |
| `VotedAndAbstained { member }` | The member both votes, in person or by proxy, and abstains |
| `NotOnRoll { member }` | A roll is given, and this voter, abstainer, teller, chair, or giver or holder of any proxy isn't on it |
| `NoRoll {}` | A special majority is of `:all_members`, and no roll is given |
| `ShareNotAllowed { share }` | A special majority's share isn't one that's [allowed](docs/special-majorities.md) |

## What's proved
These hold for both calls, whatever the division, the orders, the rule and the majority. A division that's refused has no tally, so it isn't void.

**The votes are those that were recorded.** The ayes and the noes are the votes in person, and one for each proxy whose holder is in that lobby. The tally says how many were by proxy, and never adds a casting vote to them. No member number is counted twice in the votes, the abstentions, the participants or any base, though a chair who voted keeps the casting vote.

**Too few members decide nothing.** A question is void whenever its participants are below the floor. Otherwise it's void exactly when its voters in person are below the quorum and the quorum isn't presumed. Neither abstaining nor proxies ever rescue a void question.

**A quorum is presumed exactly when you ask and nobody has challenged it,** and `is_quorum_presumed` says so. Presuming never changes an outcome that wasn't void. Once the quorum is challenged, both calls give the same tally.

**The outcome follows the votes.** Under a simple majority, a question that isn't void goes to the side with more votes, and only a tie gets the casting vote in the table above. Under a special majority, a question that isn't void is carried if it has an aye and its ayes meet the share, and is otherwise lost. It never gets a casting vote, and is never carried without more ayes than noes. The tally gives the size of the base and the fewest ayes that would do.

**A division is refused exactly when a case under Refusals applies.** The failure gives a true reason, and any member or share that it names is at fault. So with a roll, any number outside it is refused, even in an unused proxy. A roll that has all of a division's numbers doesn't change the tally that it has without one.

**The printed line matches the tally.** It gives the ayes and the noes, any proxy votes and abstentions, and the outcome, with the reason if it's void. It mentions a casting vote or a presumed quorum exactly when there was one. It gives the ayes needed, the share and the base exactly when there's a special majority and the question isn't void.

**A tally always finishes,** and doesn't panic, given enough memory.

The proofs start from what you pass in. Unless you give the roll, any number counts as a member. Even with the roll, a number that's mistyped as another member's is taken for that member. Nothing checks that a challenge was recorded, that a proxy was really given, or that the quorum, the floor and the majority are the ones in your standing orders. So the ban doesn't stop a program from passing a quorum of 0.

## What's only tested
The wording of the failures is only tested, and so is speed. The bans and a tally's read-only fields aren't proved either, though the compiler enforces them when it builds your program. Each script in test/ adds the package to a new project, and checks what's listed here.

| Script | What it checks |
|-|-|
| examples.sh | The examples here and in docs/ run, and print what their comments say. |
| saved_division.sh | The way to read a saved division refuses a misspelling of each part that may be left out. |
| opt_out.sh | The ban refuses `tally_presuming_quorum` and allows `tally`, as does `nobody may use other opt-outs`. |
| ban_reach.sh | In a block with no path, the ban and its older `nobody` form reach a second command, a helper module and a library, in src/ or outside it. |
| copied_ban.sh | Both forms refuse a presumed quorum under a special majority. |
| later_command.sh | In a project made from the starter for a tool or a page, the ban reaches later commands, in src/ or outside it. |
| later_library_and_page.sh | In a tool's project, the ban misses a later library or page until you follow docs/bans.md. Libraries are only tried as C builds. |
| second_name.sh | The ban for a second name refuses the call through either name, in a command, a library and a page whose block has it, and in later commands once the copy is named. It refuses `system.any_path` until a line allows that. |
| standing_orders.sh | A program can't leave the quorum or the floor out of its orders. |
| no_forgery.sh | A program can't make a `Tally` or alter one, and has no third way to tally a division. |
| million.sh | A million members tally against each base, with and without proxies, under a generous time limit. |

To check all of this, run `stet prove --thorough` and then `stet test --thorough --scripts`.
