#!/bin/sh
# The example in docs/saved-divisions.md refuses a misspelled name, and accepts a part that's left
# out.
. test/support/importer.sh

example=$(example_on docs/saved-divisions.md 1)

# Prints the example, with the JSON $1 in place of the challenge and the comma before it.
ending_with() {
  printf '%s\n' "$example" | sed "s/,\"is_quorum_challenged\":true/$1/"
}

expect_prints "Ayes 2, noes 1: void, as there is no quorum" <<END
$example
END
expect_prints "Ayes 2, noes 1: carried (quorum presumed)" <<END
$(ending_with '')
END

# Each part that may be left out is read when it's there. An empty roll is still a roll.
parts=',"abstainers":[4],"roll":[1,2,3,4,5,6,100]'
parts=$parts',"proxies":[{"giver":5,"holder":3},{"giver":6,"holder":3}]'
expect_prints "Ayes 2, noes 3 (2 by proxy), abstentions 1: lost (quorum presumed)" <<END
$(ending_with "$parts")
END
expect_prints "Ayes 2, noes 1: carried (quorum presumed)" <<END
$(ending_with ',"roll":null')
END

# With the JSON $1 in place of the challenge, the example has to fail and say $2.
expect_failure() {
  ending_with ",$1" > src/main.stet
  if printed=$(stet run 2>&1); then fail "$1 was accepted:" "$printed"; fi
  printf '%s\n' "$printed" | grep -qF "$2" || fail "expected: $2" "found:" "$printed"
}

expect_failure '"roll":[]' 'number 1 is not on the roll'

# These misspell each part that may be left out.
expect_failure '"quorum_challenged":true' ": quorum_challenged isn't allowed here"
expect_failure '"abstainer":[4]' ": abstainer isn't allowed here"
expect_failure '"rol":[1,2,3,100]' ": rol isn't allowed here"
expect_failure '"proxys":[{"giver":4,"holder":3}]' ": the name at column 63 isn't allowed here"
