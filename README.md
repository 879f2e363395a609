# quorum
A Stet package that tallies a division of an assembly or a society's meeting, and says whether the question was carried, lost, tied or void, by a simple or a special majority. It counts the quorum, unless you call a marked opt-out that presumes it. Either way, a question is void if its voters, tellers and chair fall below the floor.

Add it to your program, where DIR is this folder:

    stet add DIR clerks/quorum

```stet
import clerks/quorum { Division, Member, StandingOrders }

fn main() {
  orders = StandingOrders { quorum: 4, floor: 6 }
  division = Division {
    ayes: [Member(11), Member(12), Member(13)],
    noes: [Member(14)],
    tellers: [Member(15), Member(16)],
    chair: Member(1),
  }

  tally = division.tally(orders, :status_quo)
  Console.print("{tally}")  // Ayes 3, noes 1: carried
}
```

A `Member` is a number on your roll. The `quorum` is the fewest voters, who are those in the `ayes` and the `noes`. The `floor` is the fewest participants: voters, tellers and chair, with each member counted once.

A division may list `abstainers`, who were present but count toward neither the quorum nor the floor. It may also give the `roll`, so that a number that isn't on it is refused. A member who is listed twice in either counts once, and an empty roll is still a roll.

A `Tally` has the `ayes`, the `noes`, the `ayes_by_proxy`, the `noes_by_proxy`, the `abstentions`, the `participants`, any `casting_vote`, `is_quorum_presumed` and the `outcome`, which is `:carried`, `:lost`, `:tied`, `:void(:below_floor)` or `:void(:no_quorum)`.

## Special majorities
In either mode, pass a `SpecialMajority` as the last argument.

```stet
import clerks/quorum { Division, Member, SpecialMajority, StandingOrders }

fn main() {
  orders = StandingOrders { quorum: 4, floor: 6 }
  division = Division {
    ayes: [Member(11), Member(12), Member(13)],
    noes: [Member(14), Member(15)],
    abstainers: [Member(16)],
    tellers: [Member(17), Member(18)],
    chair: Member(1),
    roll: List.filled_by(20, at => Member(at + 1)),
  }

  two_thirds = SpecialMajority { share: :at_least(2, 3), base: :voting }
  tally = division.tally(orders, :status_quo, two_thirds)
  Console.print("{tally}")  // Ayes 3, noes 2, abstentions 1: lost; ayes needed 4 (at least 2/3 of 5 voting)
}
```

| Share, with D from 1 to 10,000 | N/D has to be |
|-|-|
| `:at_least(N, D)` | Above a half, and no more than one |
| `:more_than(N, D)` | A half or more, and below one |

| Base | Who is in it, once each |
|-|-|
| `:voting` | The ayes and the noes, in person or by proxy |
| `:present` | Those voting, the abstainers, the tellers and the chair |
| `:all_members` | Everyone on the roll |

The ayes needed are the fewest that meet the share, unrounded, and never fewer than one. The floor and the quorum come first. A question that isn't void is carried if it has the ayes needed, and is otherwise lost, even with more ayes than noes. It's never tied, and gets no casting vote under any rule.

The tally's `requirement` has the `majority`, the `base_size` and the `ayes_needed`, even if the question is void. Under a simple majority it's none.

## Proxies
In either mode, a division may list `proxies`. Each names its `giver` and its `holder`, who may hold any number. Leave the giver out of the `ayes` and the `noes`, which are for those who voted in person.

```stet
import clerks/quorum { Division, Member, Proxy, StandingOrders }

fn main() {
  orders = StandingOrders { quorum: 4, floor: 6 }
  division = Division {
    ayes: [Member(11), Member(12)],
    noes: [Member(13), Member(14)],
    tellers: [Member(15), Member(16)],
    chair: Member(1),
    proxies: [Proxy { giver: Member(17), holder: Member(11) }],
  }

  tally = division.tally(orders, :status_quo)
  Console.print("{tally}")  // Ayes 3 (1 by proxy), noes 2: carried
}
```

A proxy adds one vote to the lobby in which its holder voted in person. The tally's `ayes` and `noes` include those votes, and `ayes_by_proxy` and `noes_by_proxy` say how many there were, even if the question is void. They count toward neither the quorum nor the floor, and add no participants.

Under a special majority, each proxy vote adds one to those voting. It adds one to those present too, unless its giver is a teller or the chair, who is there already.

If the holder didn't vote in person, the proxy adds nothing, so it can't be passed on. Any other proxy is its giver's vote, so the division is refused if that member also votes or abstains, or has a second proxy vote. If a giver turns up to vote, take their proxy off the list.

Proxies need no roll. If you give one, the giver and the holder of every proxy have to be on it, whether or not the holder voted. Nothing else about an unused proxy is checked. The tally can't know that a number was mistyped as another member's, or of any mistyped number if there's no roll. A proxy's vote may then be lost or go to the other side, without warning, and change the outcome.

## Refusals
A call fails in these cases, even if the question would be void. Each failure prints as a sentence. If several apply, you get one of them.

| Failure | Why |
|-|-|
| `VotedTwice { member }` | The member is recorded twice in one lobby, or in both, in person or by proxy |
| `VotedAndAbstained { member }` | The member both votes, in person or by proxy, and abstains |
| `NotOnRoll { member }` | A roll is given, and this voter, abstainer, teller, chair, or giver or holder of any proxy isn't on it |
| `NoRoll {}` | The base is `:all_members`, and no roll is given |
| `ShareNotAllowed { share }` | The share isn't one of those above |

## Ties
Under a simple majority, the rule that you name settles a tie.

| Rule | The chair's casting vote |
|-|-|
| `:chair_casts(:aye)`, `:chair_casts(:no)` | The side that the chair chose |
| `:status_quo` | No |
| `:denison(effect)` | Speaker Denison's rule: aye if the question `:continues_debate`, and no if it `:ends_debate`, `:amends` or `:decides_finally` |
| `:no_casting_vote` | None, so the outcome is `:tied` |

A chair who has already voted still gets the casting vote, and a division with no votes counts as a tie. Where your orders don't allow that, use `:no_casting_vote`.

To ask the chair only when there's a tie, tally with `:no_casting_vote`, and if that's `:tied`, tally again with `:chair_casts`.

## Presuming a quorum
`division.tally_presuming_quorum(orders, rule)` accepts a division with fewer voters than the quorum, and marks the tally as presumed. If someone challenges the quorum, set the division's `is_quorum_challenged`, and it's counted as usual. demo/main.stet shows both modes.

## Reading a saved division
A division may leave out `is_quorum_challenged`, `abstainers`, `roll` and `proxies`, and is then unchallenged, or has none. So if a reader skips a misspelled name, as `json.decode` does, the tally can't know that the part was ever there. A lost challenge lets a quorum be presumed, and losing any of the others can change a result too. The same goes for a special majority that you save beside the division.

Read it with `json.decode_strict`, which fails on a name that it doesn't know. `Division` has no JSON format by itself, so put it in a record of yours.

```stet
import clerks/quorum { Division, StandingOrders }
import json { Json }

data Saved is Json { division: Division }

fn main() {
  orders = StandingOrders { quorum: 20, floor: 3 }
  saved = json.decode_strict<Saved>(
    `{"division":{"ayes":[1,2],"noes":[3],"tellers":[],"chair":100,"is_quorum_challenged":true}}`,
  )

  tally = saved.division.tally_presuming_quorum(orders, :status_quo)
  Console.print("{tally}")  // Ayes 2, noes 1: void, as there is no quorum
}
```

With the last name spelled `quorum_challenged`, the reading fails, and says that `quorum_challenged isn't allowed here`. For some misspellings it gives the line and column in place of the name. With that part left out, the quorum is presumed.

## Banning a presumed quorum
A strict assembly can ban the call in its project's package.stet. Whatever the ban reaches doesn't build if it makes the call, and can still count a quorum.

    limits
      only deps/clerks.quorum may use clerks/quorum.Division.tally_presuming_quorum

deps/clerks.quorum is this package's own folder, so the line allows none of your code. This block has no path, so it reaches every command and library in the project, including later ones.

### If your blocks name paths
A project that's made from the starter for a tool or a page has a block such as `limits src/main.stet`, and can't also have one with no path. Add the `only` line to each block that you have. Follow this section too if you have to give the block above a path, as you do on adding a page.

- **Later commands are reached.** In any one command's block, the line reaches all the project's commands, in src/ or outside it, unless one's own block has another `only` line for this call. In a page's or a library's block it reaches no command. So if you have none yet, write `fn main() {}` in tools/ban/main.stet, and put the line in a block `limits tools/ban`.
- **A later library isn't reached,** and nor is one that has no block now. It can presume a quorum until you cover it. Keep it in a folder that has no command, such as libs/, and put the line in a block `limits libs`.
- **A later web page isn't reached** either. Put the line in the block `limits site`, which `stet new site web` writes.

A package inside your project, such as `stet new records package` makes, isn't built by itself. It comes under the ban of the command or the library that imports it.

### If the package has a second name
The ban goes by the package's name. So it misses a copy that's added under another, as with `stet add DIR other/quorum` to keep an old version. This ban also refuses such a copy, whatever its name:

    limits
      only deps/clerks.quorum may use clerks/quorum.Division.tally_presuming_quorum
      nobody may use other opt-outs

The second line also refuses the other marked opt-outs of every package, and of Stet's own libraries, such as `system.any_path`. Stet excepts a few that ordinary programs need. To allow one that you use, name it on a line of its own, as in `only src/main may use system.any_path`.

That line holds only in its own block. So if your blocks name paths, put both lines in each. A command whose block lacks them, or that has no block, can still presume a quorum through the copy. To reach every command, including later ones, repeat the first line in a command's block with the copy's name:

      only deps/other.quorum may use other/quorum.Division.tally_presuming_quorum

## If you copied the ban that begins with `nobody`
`nobody may use clerks/quorum.Division.tally_presuming_quorum` refuses all that it did. In a block with no path, that's every command and library. In a block with a path it misses a command that's added later, so replace it with the `only` line above. Either way, it misses a copy under a second name.

## If you used this package before every proxy was checked against the roll
A division that gives a roll is now refused, with `NotOnRoll`, if an unused proxy's giver or holder isn't on it. That proxy used to be ignored, so a saved division that once had a tally may now be refused. Correct the number, or take the proxy off the list. A division with no roll, or with every number on its roll, gives the same answer and line.

## If you used this package before proxies
A division with no proxies gives the same answer and line, and there are no new failures. A pattern that lists every field of a `Division` or a `Tally` has to end with `..`. If you add a tally's `ayes` and `noes` to find how many voted in person, subtract those by proxy.

## If you used this package before special majorities
Your calls give the same answers and lines, and your ban also covers special majorities. Two kinds of code have to change, and the compiler points out both:
- **Code that takes `VotedTwice` to be the only failure.** That's a `fails VotedTwice` list, a `catch e` that reads `e.member`, or a `match e` with no other arm. Add the other four failures, or handle them. They can't happen until you give abstainers, a roll or a special majority.
- **A pattern that lists every field of a `Division` or a `Tally`.** End it with `..`.

## What's proved
These hold in both modes, for every division, standing orders, rule and majority. Refusals come first, so a division that's refused has no tally, and isn't void.
- A division is refused exactly when a case under Refusals applies. The failure gives a true reason, and any member or share that it names is at fault.
- The reported ayes and noes equal the votes recorded: those in person, and one for each proxy whose holder is in that lobby. The tally gives how many of each were by proxy. A casting vote is never added to them.
- No member number is counted twice in the ayes, the noes, the abstentions, the participants or any base, whether in person or by proxy. So a teller who also votes is one participant. A chair who voted keeps the casting vote, though.
- Given a roll, a division that names any number outside it is refused, even if that number is only in an unused proxy.
- If a division has a tally without a roll, it has the same tally with any roll that has all its numbers.
- A question is void whenever its participants are below the floor.
- A question that reaches the floor is void exactly when its voters in person are below the quorum and the quorum isn't presumed.
- Neither abstaining nor proxies ever rescue a void question.
- A quorum is presumed, and the tally's `is_quorum_presumed` is set, exactly when you ask for that and nobody has challenged it.
- Under a simple majority, a question that isn't void goes to the side with more votes. Only a tie gets a casting vote, which is the one in the table under Ties.
- Under a special majority, a question is carried exactly when it isn't void, has an aye, and its ayes meet the share. Otherwise it's void or lost, and it never gets a casting vote. The tally gives the size of the base and the fewest ayes that would do.
- A special majority never carries a question unless it has more ayes than noes.
- Presuming a quorum never changes an outcome that wasn't void.
- Once the quorum is challenged, both calls give the same tally.
- A printed tally gives its ayes and its noes, each with any number by proxy, then any abstentions and its outcome, with the reason if it's void. It gives the ayes needed, the share and the base exactly when there's a special majority and the question isn't void. It says "on the chair's casting vote" exactly when there was one, and "(quorum presumed)" exactly when it was.
- A tally always finishes, and doesn't panic, given enough memory.

The proofs start from the division and the orders that you pass in. Unless you give the roll, any number counts as a member. Even with the roll, a number that's mistyped as another member's is taken for that member.

Nothing checks that a challenge was recorded, that a proxy was really given, or that the quorum, the floor and the majority are the ones in your standing orders. So the ban doesn't stop a program from passing a quorum of 0.

## What's only tested
The wording of the failures is only tested. So is speed: test/million.sh tallies a million members against each base, with and without proxies, under a generous time limit.

The ban and a tally's read-only fields aren't proved. The compiler enforces them when it builds your program, and the scripts in test/ add the package to a new program to check that:
- The examples above run, and print what their comments say.
- Reading a saved division as above refuses a misspelling of each part that may be left out.
- The ban refuses `tally_presuming_quorum` and allows `tally`, as does `nobody may use other opt-outs`.
- In a block with no path, the ban and its older `nobody` form both reach a second command, a helper module and a library, in src/ or outside it. Both refuse a presumed quorum under a special majority.
- In a project made from the starter for a tool or a page, the ban reaches later commands, in src/ or outside it. In a tool's, it misses a later library or page, and the steps above cover each. The library is built for C.
- The ban for a second name refuses the call through either name, in a command, a library and a page whose block has it, and in later commands once the copy is named. It also refuses `system.any_path`, until a line allows that.
- The program can't leave the quorum or the floor out of its orders.
- The program can't make a `Tally` or alter one, and has no third way to tally a division.

To check all of this, run `stet prove --thorough` and then `stet test --thorough --scripts`.
