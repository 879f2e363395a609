#!/bin/sh
# Another program sees a presumed quorum as a marked opt-out, and can ban it.
. test/support/importer.sh
. "$package/test/support/callers.sh"

# With no ban, the call works.
expect_allowed a_command src
expect_same "$(tmp/command)" "Ayes 1, noes 0: carried (quorum presumed)"

# It's `restricted`, so a caller that lists what it uses has to name it.
listing_its_uses() {
  tallying fn "$1" "$usual_name"
  echo 'fn main() uses Console, Log { Console.print(line()) }'
}

expect_refused missing-uses Division.tally_presuming_quorum <<END
$(listing_its_uses tally_presuming_quorum)
END
expect_prints "Ayes 1, noes 0: void, as there is no quorum" <<END
$(listing_its_uses tally)
END

# README's ban refuses it by name. So does a ban on opt-outs in general, which only sees a function
# that has a `weakens` clause.
for ban in "$readme_ban" "limits
  nobody may use other opt-outs"; do
  new_project
  ban_in_new_block "$ban"
  expect_banned a_command src
done
