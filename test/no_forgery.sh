#!/bin/sh
# Another program gets a result only by tallying a division, and can't change it afterward.
. test/support/importer.sh

# Prints a program that runs the lines $1 on a void tally.
program() {
  cat <<END
import $usual_name { Division, Member, StandingOrders, Tally }
import $usual_name

fn main() {
  orders = StandingOrders { quorum: 4, floor: 3 }
  division = Division { ayes: [Member(2)], noes: [], tellers: [Member(3)], chair: Member(1) }
  var tally = division.tally(orders, :status_quo)
  $1
  Console.print("{tally}")
}
END
}

# Each field can be read, and two tallies can be compared.
expect_prints "1 0 3 true true false true
Ayes 1, noes 0: void, as there is no quorum" <<END
$(program 'is_void = tally.outcome is :void(:no_quorum)
  is_uncast = tally.casting_vote is none
  is_same = tally == division.tally(orders, :no_casting_vote)
  counts = "{tally.ayes} {tally.noes} {tally.participants}"
  Console.print("{counts} {is_void} {is_uncast} {tally.is_quorum_presumed} {is_same}")')
END

for forgery in \
  'tally.outcome = :carried' \
  'tally.ayes = 9' \
  'tally.noes = 9' \
  'tally.ayes_by_proxy = 9' \
  'tally.noes_by_proxy = 9' \
  'tally.abstentions = 9' \
  'tally.participants = 9' \
  'tally.casting_vote = :aye' \
  'tally.is_quorum_presumed = true' \
  'tally.requirement = none' \
  'if edit tally.requirement is some(special) { special.ayes_needed = 1 }' \
  'tally = Tally { ..tally, outcome: :carried }'; do
  expect_refused private-field Tally <<END
$(program "$forgery")
END
done

# `decide` would presume a quorum past a ban.
expect_refused not-public quorum.decide <<END
$(program 'tally = quorum.decide(division, orders, :status_quo, none, is_quorum_presumed: true)')
END

# A ban names one function, so any other public one could be a way round it, and a format such as
# Json would let a program read a Tally that it wrote itself. Before you add to this list, see that
# the new name allows neither.
interface=$(stet doc "$usual_name" --quiet | sed -nE '
  s/^\| (pub|export) ([a-z]+ )*(fn|const) ([A-Za-z0-9_.]+).*/\4/p
  s/^\| (pub )?(Tally is .*)/\2/p')
expect_same "$interface" "Division.tally
Division.tally_presuming_quorum
Tally is Shown"
