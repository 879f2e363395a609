#!/bin/sh
# A built program tallies a million members, with abstainers and a roll, against each base.
. test/support/importer.sh

cat > src/main.stet <<END
import $name { Base, Division, Member, SpecialMajority, StandingOrders }

fn numbered(first: Int, count: Size) -> List<Member> {
  List.filled_by(count, at => Member(first + at))
}

fn main() {
  orders = StandingOrders { quorum: 20, floor: 10 }
  division = Division {
    ayes: numbered(0, 600_000),
    noes: numbered(600_000, 300_000),
    abstainers: numbered(900_000, 99_000),
    tellers: numbered(999_000, 2),
    chair: Member(999_002),
    roll: numbered(0, 1_000_000),
  }

  for base in Base.all {
    majority = SpecialMajority { share: :at_least(6666, 10_000), base }
    Console.print("{division.tally(orders, :status_quo, majority)}")
  }
}
END
stet build

# Each tally takes under a second. The limit allows for a busy machine, but not for a search of the
# roll or the abstainers for each voter.
printed=$(timeout 30 tmp/main)
counts="Ayes 600000, noes 300000, abstentions 99000"
expect_same "$printed" "$counts: carried; ayes needed 599940 (at least 6666/10000 of 900000 voting)
$counts: lost; ayes needed 665936 (at least 6666/10000 of 999003 present)
$counts: lost; ayes needed 666600 (at least 6666/10000 of 1000000 on the roll)"
