#!/bin/sh
# README's way to read a saved division refuses a misspelled name, and accepts a part that's left
# out.
. test/support/importer.sh

read_example '## Reading a saved division'

# Prints the example, with the JSON $1 in place of the challenge and the comma before it.
ending_with() {
  printf '%s\n' "$example" | sed "s/,\"is_quorum_challenged\":true/$1/"
}

expect_prints "Ayes 2, noes 1: void, as there is no quorum" <<END
$example
END
expect_prints "Ayes 2, noes 1: carried (quorum presumed)" <<END
$(ending_with '')
END

# The reading has to fail on the part $1, and point it out as $2.
expect_unknown() {
  ending_with ",$1" > src/main.stet
  if printed=$(stet run 2>&1); then fail "$1 was dropped:" "$printed"; fi
  printf '%s\n' "$printed" | grep -qF ": $2 isn't allowed here" ||
    fail "expected $2 to be refused, and found:" "$printed"
}

# These misspell each part that may be left out.
expect_unknown '"quorum_challenged":true' quorum_challenged
expect_unknown '"abstainer":[4]' abstainer
expect_unknown '"rol":[1,2,3,100]' rol
expect_unknown '"proxys":[{"giver":4,"holder":3}]' 'the name at column 63'
