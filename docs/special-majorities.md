# Special majorities
If a question needs more than a simple majority, pass a `SpecialMajority` as the last argument of `tally` or `tally_presuming_quorum`.

```stet
import clerks/quorum { Division, Member, SpecialMajority, StandingOrders }

fn main() {
  orders = StandingOrders { quorum: 4, floor: 6 }
  division = Division {
    ayes: [Member(11), Member(12), Member(13)],
    noes: [Member(14), Member(15)],
    abstainers: [Member(16)],
    tellers: [Member(17), Member(18)],
    chair: Member(1),
    roll: List.filled_by(20, at => Member(at + 1)),
  }

  two_thirds = SpecialMajority { share: :at_least(2, 3), base: :voting }
  tally = division.tally(orders, :status_quo, two_thirds)
  Console.print("{tally}")  // Ayes 3, noes 2, abstentions 1: lost; ayes needed 4 (at least 2/3 of 5 voting)
}
```

| Share, with D from 1 to 10,000 | N/D has to be |
|-|-|
| `:at_least(N, D)` | Above a half, and no more than one |
| `:more_than(N, D)` | A half or more, and below one |

| Base | Who is in it, once each |
|-|-|
| `:voting` | The ayes and the noes, in person or by proxy |
| `:present` | Those voting, the abstainers, the tellers and the chair |
| `:all_members` | Everyone on the roll |

The ayes needed are the fewest that meet the share, unrounded, and never fewer than one. The floor and the quorum come first. A question that isn't void is carried if it has the ayes needed, and is otherwise lost, even with more ayes than noes. It's never tied, and gets no casting vote under any rule.

The tally's `requirement` has the `majority`, the `base_size` and the `ayes_needed`, even if the question is void. Under a simple majority it's none.
