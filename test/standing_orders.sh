#!/bin/sh
# Orders have to give both the quorum and the floor, since with a default a caller could skip a
# count by omission.
. test/support/importer.sh

example=$(example_on README.md 1)
for part in 'quorum: [0-9]*, ' ', floor: [0-9]*'; do
  expect_refused missing-field StandingOrders <<END
$(printf '%s\n' "$example" | sed "s/$part//")
END
done
