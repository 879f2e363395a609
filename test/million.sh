#!/bin/sh
# A built program tallies a million members, with abstainers and a roll, against each base. It
# then does so again with most of the votes cast by proxy.
. test/support/importer.sh

cat > src/main.stet <<END
import $usual_name { Base, Division, Member, Proxy, SpecialMajority, StandingOrders }

fn numbered(first: Int, count: Size) -> List<Member> {
  List.filled_by(count, at => Member(first + at))
}

fn print_each_base(division: Division) {
  orders = StandingOrders { quorum: 20, floor: 10 }
  for base in Base.all {
    majority = SpecialMajority { share: :at_least(6666, 10_000), base }
    Console.print("{division.tally(orders, :status_quo, majority)}")
  }
}

fn main() {
  division = Division {
    ayes: numbered(0, 600_000),
    noes: numbered(600_000, 300_000),
    abstainers: numbered(900_000, 99_000),
    tellers: numbered(999_000, 2),
    chair: Member(999_002),
    roll: numbered(0, 1_000_000),
  }

  // One member holds all the proxies for the ayes, and each no holds one.
  proxied = Division {
    ..division,
    ayes: numbered(0, 100_000),
    noes: numbered(600_000, 150_000),
    proxies: numbered(100_000, 500_000).map(giver => Proxy { giver, holder: Member(99_999) })
      + List.filled_by(150_000, at => Proxy {
        giver: Member(750_000 + at),
        holder: Member(600_000 + at),
      }),
  }

  print_each_base(division)
  print_each_base(proxied)
}
END
stet build

# Each tally takes under a second. The limit allows for a busy machine, but not for a search of the
# roll or the abstainers for each voter, or of a lobby for each proxy.
printed=$(timeout 30 tmp/main)
counts="Ayes 600000, noes 300000, abstentions 99000"
proxied="Ayes 600000 (500000 by proxy), noes 300000 (150000 by proxy), abstentions 99000"
expect_same "$printed" "$counts: carried; ayes needed 599940 (at least 6666/10000 of 900000 voting)
$counts: lost; ayes needed 665936 (at least 6666/10000 of 999003 present)
$counts: lost; ayes needed 666600 (at least 6666/10000 of 1000000 on the roll)
$proxied: carried; ayes needed 599940 (at least 6666/10000 of 900000 voting)
$proxied: lost; ayes needed 665936 (at least 6666/10000 of 999003 present)
$proxied: lost; ayes needed 666600 (at least 6666/10000 of 1000000 on the roll)"
