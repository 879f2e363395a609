#!/bin/sh
# Reading a saved division refuses a misspelled name, and accepts a part that's left out.
. test/support/importer.sh

example=$(cat <<END
import $name { Division, StandingOrders }
import json { Json }

data Saved is Json { division: Division }

fn main() {
  text = \`{"division":{"ayes":[1,2],"noes":[3],"tellers":[],"chair":100,"is_quorum_challenged":true}}\`
  orders = StandingOrders { quorum: 20, floor: 3 }
  Console.print("{json.decode<Saved>(text).division.tally_presuming_quorum(orders, :status_quo)}")
}
END
)

# Prints the example, with the JSON $1 in place of the challenge and the comma before it.
ending_with() {
  printf '%s\n' "$example" | sed "s/,\"is_quorum_challenged\":true/$1/"
}

expect_prints "Ayes 2, noes 1: void, as there is no quorum" <<END
$example
END
expect_prints "Ayes 2, noes 1: carried (quorum presumed)" <<END
$(ending_with '')
END

# The reading has to fail and name $1, which is given the value $2.
expect_unknown() {
  ending_with ",\"$1\":$2" > src/main.stet
  if printed=$(stet run 2>&1); then fail "$1 was dropped:" "$printed"; fi
  printf '%s\n' "$printed" | grep -qF ": $1 isn't allowed here" ||
    fail "expected $1 to be named, and found:" "$printed"
}

# These misspell each part that may be left out.
expect_unknown quorum_challenged true
expect_unknown abstainer '[4]'
expect_unknown rol '[1,2,3,100]'
expect_unknown proxys '[{"giver":4,"holder":3}]'
