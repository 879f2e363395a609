# Proxies
Whether its quorum is counted or presumed, a division may list `proxies`. Each names its `giver` and its `holder`, who may hold any number. Leave the giver out of the `ayes` and the `noes`, which are for those who voted in person.

```stet
import clerks/quorum { Division, Member, Proxy, StandingOrders }

fn main() {
  orders = StandingOrders { quorum: 4, floor: 6 }
  division = Division {
    ayes: [Member(11), Member(12)],
    noes: [Member(13), Member(14)],
    tellers: [Member(15), Member(16)],
    chair: Member(1),
    proxies: [Proxy { giver: Member(17), holder: Member(11) }],
  }

  tally = division.tally(orders, :status_quo)
  Console.print("{tally}")  // Ayes 3 (1 by proxy), noes 2: carried
}
```

A proxy adds one vote to the lobby in which its holder voted in person. The tally's `ayes` and `noes` include those votes, and `ayes_by_proxy` and `noes_by_proxy` say how many there were, even if the question is void. They count toward neither the quorum nor the floor, and add no participants.

Under a special majority, each proxy vote adds one to those voting. It adds one to those present too, unless its giver is a teller or the chair, who is there already.

If the holder didn't vote in person, the proxy adds nothing, so it can't be passed on. Any other proxy is its giver's vote, so the division is refused if that member also votes or abstains, or has a second proxy vote. If a giver turns up to vote, take their proxy off the list.

Proxies need no roll. If you give one, the giver and the holder of every proxy have to be on it, whether or not the holder voted. Nothing else about an unused proxy is checked. The tally can't know that a number was mistyped as another member's, or of any mistyped number if there's no roll. A proxy's vote may then be lost or go to the other side, without warning, and change the outcome.
