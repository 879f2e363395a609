#!/bin/sh
# Another program sees a presumed quorum as a marked opt-out, and can ban it.
. test/support/importer.sh

call=Division.tally_presuming_quorum
presuming=$(printf '%s\n' "$example" | sed 's/division\.tally(/division.tally_presuming_quorum(/')
unlimited=$(cat package.stet)

# With no ban, the call works.
expect_prints "$example_prints (quorum presumed)" <<END
$presuming
END

# README's ban refuses it by name, and allows `tally`. So does a ban on opt-outs in general, which
# only sees a function that has a `weakens` clause.
for ban in "$readme_ban" "limits
  nobody may use other opt-outs"; do
  printf '%s\n\n%s\n' "$unlimited" "$ban" > package.stet
  expect_refused over-limits "$call" <<END
$presuming
END
  expect_prints "$example_prints" <<END
$example
END
done

# README's ban holds for the project's second command too.
printf '%s\n\n%s\n' "$unlimited" "$readme_ban" > package.stet
mkdir src/minutes
printf '%s\n' "$presuming" > src/minutes/main.stet
expect_error over-limits "$call" stet build src/minutes/main.stet
rm -r src/minutes

# It's `restricted`, so a caller that lists what it uses has to name it.
printf '%s\n' "$unlimited" > package.stet
with_uses() { printf '%s\n' "$1" | sed 's/^fn main() {/fn main() uses Console, Log {/'; }
expect_refused missing-uses "$call" <<END
$(with_uses "$presuming")
END
expect_prints "$example_prints" <<END
$(with_uses "$example")
END

# Orders have to give both numbers, since with a default a caller could skip a count by omission.
expect_refused missing-field StandingOrders <<END
$(printf '%s\n' "$example" | sed 's/quorum: [0-9]*, //')
END
expect_refused missing-field StandingOrders <<END
$(printf '%s\n' "$example" | sed 's/, floor: [0-9]*//')
END
