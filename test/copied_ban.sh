#!/bin/sh
# The ban that assemblies have already copied refuses a presumed quorum under a special majority,
# as README's does.
. test/support/importer.sh

# Prints a program that calls the method $1 with a special majority.
program() {
  cat <<END
import clerks/quorum { Division, Member, SpecialMajority, StandingOrders }

fn main() {
  orders = StandingOrders { quorum: 20, floor: 10 }
  division = Division {
    ayes: List.filled_by(6, at => Member(1 + at)),
    noes: [Member(7), Member(8)],
    tellers: [Member(91), Member(92)],
    chair: Member(100),
  }

  majority = SpecialMajority { share: :at_least(75, 100), base: :voting }
  Console.print("{division.$1(orders, :chair_casts(:aye), majority)}")
}
END
}

expect_prints \
  "Ayes 6, noes 2: carried; ayes needed 6 (at least 75/100 of 8 voting) (quorum presumed)" <<END
$(program tally_presuming_quorum)
END

unlimited=$(cat package.stet)
for ban in "$copied_ban" "$readme_ban"; do
  printf '%s\n\n%s\n' "$unlimited" "$ban" > package.stet
  expect_refused over-limits Division.tally_presuming_quorum <<END
$(program tally_presuming_quorum)
END
  expect_prints "Ayes 6, noes 2: void, as there is no quorum" <<END
$(program tally)
END
done

# The copied ban also still holds in a block that names a path.
printf '%s\n\n%s\n' "$unlimited" "$copied_ban" | sed 's|^limits$|& src/main.stet|' > package.stet
expect_refused over-limits Division.tally_presuming_quorum <<END
$(program tally_presuming_quorum)
END
