// Drawn divisions, compared with a slow count of the members, one at a time. The model uses nothing
// of quorum.stet but its types and its two calls, so that one slip can't change both.
import ./quorum {
  Base, CastingRule, Division, Member, NotOnRoll, Outcome, Proxy, Requirement, Share, Side,
  SpecialMajority, StandingOrders, VotedAndAbstained, VotedTwice,
}

// The house is small, so that members often have several parts and divisions often tie.
const house_size = 8

type Seat = Int where 0 <= it < house_size
type Threshold = Int where 0 <= it <= house_size + 1

// What the member in each seat did, from which both the record and the expected tally are worked
// out. A member's number is their seat.
type House = [Conduct; house_size]

data Conduct { vote: Side?, abstains_otherwise: Bool, appoints_otherwise: Seat?, tells: Bool }

fn Conduct.abstains(self) -> Bool { @vote is none and @abstains_otherwise }

// The holder of this member's proxy.
fn Conduct.holder(self) -> Seat? {
  if @vote is none and not @abstains() { @appoints_otherwise } else { none }
}

fn Conduct.proxy_vote(self, house: House) -> Side? { house[try @holder()].vote }

// The clerk's record of what the house did, with no roll and no challenge.
fn record_of(house: House, chair: Seat) -> Division {
  var division = Division { ayes: [], noes: [], tellers: [], chair: Member(chair) }
  for seat, conduct in house {
    member = Member(seat)
    if conduct.vote == :aye { division.ayes.push(member) }
    if conduct.vote == :no { division.noes.push(member) }
    if conduct.abstains() { division.abstainers.push(member) }
    if conduct.tells { division.tellers.push(member) }
    if conduct.holder() is some(holder) {
      division.proxies.push(Proxy { giver: member, holder: Member(holder) })
    }
  }

  division
}

const roll = List.filled_by(house_size, seat => Member(seat))

test "both modes agree with a count of the members, one at a time" (
  house: House,
  chair: Seat,
  quorum: Threshold,
  floor: Threshold,
  rule: CastingRule,
  is_quorum_challenged: Bool,
) {
  var participants = 0
  for seat, conduct in house {
    if conduct.vote is not none or conduct.tells or seat == chair { participants += 1 }
  }

  ayes_by_proxy = house.count(conduct => conduct.proxy_vote(house) == :aye)
  noes_by_proxy = house.count(conduct => conduct.proxy_vote(house) == :no)
  ayes = house.count(conduct => conduct.vote == :aye) + ayes_by_proxy
  noes = house.count(conduct => conduct.vote == :no) + noes_by_proxy
  voters = house.count(conduct => conduct.vote is not none)

  division = Division { ..record_of(house, chair), is_quorum_challenged }
  orders = StandingOrders { quorum, floor }
  for asks_to_presume in [false, true] {
    tally = if asks_to_presume {
      division.tally_presuming_quorum(orders, rule)
    } else {
      division.tally(orders, rule)
    }

    needs_quorum = is_quorum_challenged or not asks_to_presume
    expect (tally.ayes, tally.noes, tally.participants) == (ayes, noes, participants)
    expect (tally.ayes_by_proxy, tally.noes_by_proxy) == (ayes_by_proxy, noes_by_proxy)
    expect tally.abstentions == house.count(conduct => conduct.abstains())
    expect tally.outcome
      == if participants < floor {
        :void(:below_floor)
      } else if needs_quorum and voters < quorum {
        :void(:no_quorum)
      } else {
        expected_outcome((ayes - noes).sign(), rule)
      }
  }
}

table expected_outcome(lead: Int, rule: CastingRule) -> Outcome {
  1 | _                => :carried
  0 | :no_casting_vote => :tied
  0 | :chair_casts(:aye) or :denison(:continues_debate) => :carried
  _ | _                => :lost
}

type Part = Int where 1 <= it <= 6

// The model tries each number of ayes in turn.
test "a special majority agrees with a count of the members, one at a time" (
  house: House,
  chair: Seat,
  quorum: Threshold,
  floor: Threshold,
  rule: CastingRule,
  parts: (Part, Part),
) {
  var present = 0
  for seat, conduct in house {
    has_vote = conduct.vote is not none or conduct.proxy_vote(house) is not none
    if has_vote or conduct.abstains() or conduct.tells or seat == chair { present += 1 }
  }

  ayes = house.count(conduct => conduct.vote == :aye or conduct.proxy_vote(house) == :aye)
  voting = house.count(conduct => conduct.vote is not none or conduct.proxy_vote(house) is not none)

  // The abstainers, the tellers and the roll list each of their members twice.
  record = record_of(house, chair)
  plain = Division { ..record, abstainers: [], tellers: record.tellers + record.tellers }
  division = Division {
    ..plain,
    abstainers: record.abstainers + record.abstainers,
    roll: roll + roll,
  }

  orders = StandingOrders { quorum, floor }

  // These are always allowed, and include both "at least 1/1" and "more than 1/2".
  larger = max(parts.0, parts.1)
  whole = parts.0 + parts.1
  for share in [Share.at_least(larger, whole - 1), Share.more_than(larger, whole)] {
    for (base, base_size) in [
      (Base.voting, voting),
      (Base.present, present),
      (Base.all_members, house_size),
    ] {
      var ayes_needed = 1
      while not model_meets(share, ayes_needed, base_size) { ayes_needed += 1 }

      majority = SpecialMajority { share, base }
      for (tally, simple) in [
        (division.tally(orders, rule, majority), plain.tally(orders, rule)),
        (
          division.tally_presuming_quorum(orders, rule, majority),
          plain.tally_presuming_quorum(orders, rule),
        ),
      ] {
        expect tally.requirement == Requirement { majority, base_size, ayes_needed }
        expect tally.casting_vote is none
        expect tally.outcome == match simple.outcome {
          :void(reason) => Outcome.void(reason)
          else => if ayes >= ayes_needed { Outcome.carried } else { Outcome.lost }
        }
      }
    }
  }
}

fn model_meets(share: Share, ayes: Int, base_size: Int) -> Bool {
  match share {
    :at_least(numerator, denominator) => ayes * denominator >= numerator * base_size
    :more_than(numerator, denominator) => ayes * denominator > numerator * base_size
  }
}

// This includes one number that isn't on the roll.
type Number = Int where 0 <= it <= house_size

test "any proxies are refused exactly when they'd count somebody twice, or name a stranger" (
  house: House,
  appointments: List<(Number, Number)>,
) {
  var times_counted = [0; house_size + 1]
  for seat, conduct in house {
    if conduct.vote is not none or conduct.abstains() { times_counted[seat] += 1 }
  }

  // The record starts with no proxies, and each one that's accepted stays in it for the next.
  var division = Division { ..record_of(house, 0), proxies: [], roll }
  orders = StandingOrders { quorum: 6, floor: 5 }
  for (giver, holder) in appointments {
    member = Member(giver)
    proxy = Proxy { giver: member, holder: Member(holder) }
    amended = Division { ..division, proxies: division.proxies + [proxy] }
    is_used = holder < house_size and house[holder].vote is not none
    if giver == house_size or holder == house_size {
      expect amended.tally(orders, :status_quo) fails NotOnRoll { member: Member(house_size) }
    } else if is_used and house[giver].abstains() {
      expect amended.tally(orders, :status_quo) fails VotedAndAbstained { member: member }
    } else if is_used and times_counted[giver] > 0 {
      expect amended.tally(orders, :status_quo) fails VotedTwice { member: member }
    } else {
      if is_used { times_counted[giver] += 1 }

      tally = amended.tally(orders, :status_quo)
      expect tally.ayes + tally.noes + tally.abstentions == times_counted.sum()
      division = amended
    }
  }
}
