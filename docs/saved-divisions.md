# Reading a saved division
A division may leave out `is_quorum_challenged`, `abstainers`, `roll` and `proxies`, and is then unchallenged, or has none. So if a reader skips a misspelled name, as `json.decode` does, the tally can't know that the part was ever there. A lost challenge lets a quorum be presumed, and losing any of the others can change a result too. The same goes for a special majority that you save beside the division.

Read it with `json.decode_strict`, which fails on a name that it doesn't know. `Division` has no JSON format by itself, so put it in a record of yours.

```stet
import clerks/quorum { Division, StandingOrders }
import json { Json }

data Saved is Json { division: Division }

fn main() {
  orders = StandingOrders { quorum: 20, floor: 3 }
  saved = json.decode_strict<Saved>(
    `{"division":{"ayes":[1,2],"noes":[3],"tellers":[],"chair":100,"is_quorum_challenged":true}}`,
  )

  tally = saved.division.tally_presuming_quorum(orders, :status_quo)
  Console.print("{tally}")  // Ayes 2, noes 1: void, as there is no quorum
}
```

With the last name spelled `quorum_challenged`, the reading fails, and says that `quorum_challenged isn't allowed here`. For some misspellings it gives the line and column in place of the name. With that part left out, the quorum is presumed.
