// The harm that a tally must never do, worded without regard to how it's worked out. This file is
// only here for its proofs, and the package's users can't import it.
import ./quorum {
  CastingRule, Division, Member, Outcome, Proxy, SpecialMajority, StandingOrders, head_count,
}

must be proved

// --- The quorum and the floor ---

// However a few members share out the parts of voter, teller and chair, they decide nothing.
pub proof fn too_few_decide_nothing(
  room: [Member],
  division: Division,
  orders: StandingOrders,
  rule: CastingRule,
  majority: SpecialMajority?,
) {
  require room.size < orders.floor
  require room.has(division.chair)
  require every member in division.ayes + division.noes + division.tellers { room.has(member) }

  claim if division.tally(orders, rule, majority) returns tally { tally.outcome is :void(_) }
  claim if division.tally_presuming_quorum(orders, rule, majority) returns tally {
    tally.outcome is :void(_)
  }

  head_count_at_most(division.voters() + division.tellers + [division.chair], room)
}

// However their votes are recorded, and whoever tells or takes the chair, too few voters decide
// nothing where the quorum is counted.
pub proof fn too_few_voters_decide_nothing(
  voters: [Member],
  division: Division,
  orders: StandingOrders,
  rule: CastingRule,
  majority: SpecialMajority?,
) {
  require voters.size < orders.quorum
  require every member in division.ayes + division.noes { voters.has(member) }

  claim if division.tally(orders, rule, majority) returns tally { tally.outcome is :void(_) }
  claim if division.is_quorum_challenged
      and division.tally_presuming_quorum(orders, rule, majority) returns tally {
    tally.outcome is :void(_)
  }

  head_count_at_most(division.voters(), voters)
}

// Members who turn out in enough numbers, and are properly recorded, never have their question
// thrown out.
pub proof fn enough_members_are_heard(
  room: [Member],
  division: Division,
  orders: StandingOrders,
  rule: CastingRule,
  majority: SpecialMajority?,
) {
  require room.size >= orders.floor and room.all_distinct(member => member)
  require every member in room {
    division.ayes.has(member)
      or division.noes.has(member)
      or division.tellers.has(member)
      or division.chair == member
  }

  require division.votes().all_distinct(member => member)
  require every member in division.votes() { not division.abstainers.has(member) }
  require every member: Member {
    if division.names(member) { division.admits(member) }
  }

  require division.can_apply(majority)

  claim if division.ayes.size + division.noes.size >= orders.quorum {
    division.tally(orders, rule, majority) returns tally and tally.outcome is not :void(_)
  }

  claim if not division.is_quorum_challenged {
    division.tally_presuming_quorum(orders, rule, majority) returns tally
      and tally.outcome is not :void(_)
  }

  head_count_at_least(division.voters() + division.tellers + [division.chair], room)
}

// Whoever is recorded as abstaining, a void question stays void, and for the same reason.
pub proof fn abstaining_rescues_nothing(
  division: Division,
  abstainers: List<Member>,
  orders: StandingOrders,
  rule: CastingRule,
  majority: SpecialMajority?,
) {
  spec amended = Division { ..division, abstainers }

  claim if division.tally(orders, rule, majority) returns first
      and first.outcome is :void(_)
      and amended.tally(orders, rule, majority) returns second {
    second.outcome == first.outcome
  }

  claim if division.tally_presuming_quorum(orders, rule, majority) returns first
      and first.outcome is :void(_)
      and amended.tally_presuming_quorum(orders, rule, majority) returns second {
    second.outcome == first.outcome
  }
}

// Whatever proxies are listed, a void question stays void, and for the same reason.
pub proof fn proxies_rescue_nothing(
  division: Division,
  proxies: List<Proxy>,
  orders: StandingOrders,
  rule: CastingRule,
  majority: SpecialMajority?,
) {
  spec amended = Division { ..division, proxies }

  claim if division.tally(orders, rule, majority) returns first
      and first.outcome is :void(_)
      and amended.tally(orders, rule, majority) returns second {
    second.outcome == first.outcome
  }

  claim if division.tally_presuming_quorum(orders, rule, majority) returns first
      and first.outcome is :void(_)
      and amended.tally_presuming_quorum(orders, rule, majority) returns second {
    second.outcome == first.outcome
  }
}

// --- Presuming a quorum ---

// A clerk can't change a valid result by choosing the other mode.
pub proof fn presuming_overturns_nothing(
  division: Division,
  orders: StandingOrders,
  rule: CastingRule,
  majority: SpecialMajority?,
) {
  claim if division.tally(orders, rule, majority) returns counted
      and counted.outcome is not :void(_) {
    division.tally_presuming_quorum(orders, rule, majority) returns presumed
      and presumed.outcome == counted.outcome
  }
}

// Once a member challenges the quorum, the clerk's choice of mode makes no difference at all.
pub proof fn a_challenge_is_never_ignored(
  division: Division,
  orders: StandingOrders,
  rule: CastingRule,
  majority: SpecialMajority?,
) {
  require division.is_quorum_challenged

  claim if division.tally_presuming_quorum(orders, rule, majority) returns challenged {
    division.tally(orders, rule, majority) returns counted and counted == challenged
  }
}

// --- Which side wins ---

// Under a simple majority, neither the chair nor a presumed quorum can hand a question to the
// smaller side.
pub proof fn the_minority_never_wins(
  division: Division,
  orders: StandingOrders,
  rule: CastingRule,
) {
  spec ayes = division.votes_in(division.ayes)
  spec noes = division.votes_in(division.noes)
  spec loser = if ayes < noes { Outcome.carried } else { Outcome.lost }

  require ayes != noes

  claim if division.tally(orders, rule) returns tally { tally.outcome != loser }
  claim if division.tally_presuming_quorum(orders, rule) returns tally { tally.outcome != loser }
}

// No choice of share, base or roll carries a question that the ayes didn't win.
pub proof fn a_special_majority_is_never_easier(
  division: Division,
  orders: StandingOrders,
  rule: CastingRule,
  majority: SpecialMajority,
) {
  require division.votes_in(division.ayes) <= division.votes_in(division.noes)

  claim if division.tally(orders, rule, majority) returns tally { tally.outcome != :carried }
  claim if division.tally_presuming_quorum(orders, rule, majority) returns tally {
    tally.outcome != :carried
  }

  if division.is_in_order() {
    head_count_at_least(division.attendance(), division.votes())
    if division.roll is some(roll) { head_count_at_least(roll, division.votes()) }
  }
}

// --- Counting each member once ---

// However the proxies are given and held, no member gets a second say.
pub proof fn proxies_multiply_nobody(
  members: [Member],
  division: Division,
  orders: StandingOrders,
  rule: CastingRule,
  majority: SpecialMajority?,
) {
  require every member in division.ayes + division.noes + division.abstainers {
    members.has(member)
  }

  require every proxy in division.proxies { members.has(proxy.giver) }

  claim if division.tally(orders, rule, majority) returns tally {
    tally.ayes + tally.noes + tally.abstentions <= members.size
  }

  claim if division.tally_presuming_quorum(orders, rule, majority) returns tally {
    tally.ayes + tally.noes + tally.abstentions <= members.size
  }

  if division.is_in_order() {
    head_count_at_least(division.votes(), division.votes())
    separate_groups_fit(division.votes(), division.abstainers, members)
  }
}

// Where no holder voted in person, or there are no proxies, only the lobbies are counted.
pub proof fn unused_proxies_add_no_votes(
  division: Division,
  orders: StandingOrders,
  rule: CastingRule,
  majority: SpecialMajority?,
) {
  require every proxy in division.proxies { not division.voters().has(proxy.holder) }

  claim if division.tally(orders, rule, majority) returns tally {
    (tally.ayes, tally.noes) == (division.ayes.size, division.noes.size)
      and (tally.ayes_by_proxy, tally.noes_by_proxy) == (0, 0)
  }

  claim if division.tally_presuming_quorum(orders, rule, majority) returns tally {
    (tally.ayes, tally.noes) == (division.ayes.size, division.noes.size)
      and (tally.ayes_by_proxy, tally.noes_by_proxy) == (0, 0)
  }
}

// However often the members are listed, a base is never larger than the number of them.
pub proof fn repeats_swell_no_base(
  members: [Member],
  division: Division,
  orders: StandingOrders,
  rule: CastingRule,
  majority: SpecialMajority,
) {
  require every member in division.attendance() { members.has(member) }
  require if majority.base is :all_members and division.roll is some(roll) {
    every member in roll { members.has(member) }
  }

  claim if division.tally(orders, rule, majority) returns tally {
    tally.requirement is some(stated) and stated.base_size <= members.size
  }

  claim if division.tally_presuming_quorum(orders, rule, majority) returns tally {
    tally.requirement is some(stated) and stated.base_size <= members.size
  }

  head_count_at_most(division.votes(), members)
  head_count_at_most(division.attendance(), members)
  if majority.base is :all_members and division.roll is some(roll) {
    head_count_at_most(roll, members)
  }
}

// --- The roll ---

// Wherever a number that isn't on the roll is written, there's no tally for it to sway.
pub proof fn a_stranger_is_never_overlooked(
  stranger: Member,
  division: Division,
  orders: StandingOrders,
  rule: CastingRule,
  majority: SpecialMajority?,
) {
  require division.roll is some(roll) and not roll.has(stranger)
  require division.ayes.has(stranger)
    or division.noes.has(stranger)
    or division.abstainers.has(stranger)
    or division.tellers.has(stranger)
    or division.chair == stranger
    or (any proxy in division.proxies { proxy.giver == stranger })
    or (any proxy in division.proxies { proxy.holder == stranger })

  claim division.tally(orders, rule, majority) fails
  claim division.tally_presuming_quorum(orders, rule, majority) fails
}

// A roll that has every number in the record neither stops a tally nor changes it.
pub proof fn a_full_roll_changes_nothing(
  roll: List<Member>,
  division: Division,
  orders: StandingOrders,
  rule: CastingRule,
  majority: SpecialMajority?,
) {
  spec enrolled = Division { ..division, roll }

  require division.roll is none
  require every member: Member {
    if division.names(member) { roll.has(member) }
  }

  claim if division.tally(orders, rule, majority) returns first {
    enrolled.tally(orders, rule, majority) returns second and second == first
  }

  claim if division.tally_presuming_quorum(orders, rule, majority) returns first {
    enrolled.tally_presuming_quorum(orders, rule, majority) returns second and second == first
  }
}

// --- Lemmas about head counts ---

// If these members are all in the room, their head count is at most its size.
proof fn head_count_at_most(members: [Member], room: [Member]) {
  require every member in members { room.has(member) }

  claim head_count(members) <= room.size

  last = members.last() else return
  earlier = members[..members.size - 1]
  if earlier.has(last) {
    head_count_at_most(earlier, room)
  } else {
    head_count_at_most(earlier, room.filter(member => member != last))
  }
}

// If the room lists nobody twice, and all of it is among these members, their head count is at
// least its size.
proof fn head_count_at_least(members: [Member], room: [Member]) {
  require room.all_distinct(member => member)
  require every member in room { members.has(member) }

  claim head_count(members) >= room.size

  last = members.last() else return
  earlier = members[..members.size - 1]
  if earlier.has(last) {
    head_count_at_least(earlier, room)
  } else {
    head_count_at_least(earlier, room.filter(member => member != last))
  }
}

// If two groups in the room have no member in common, their head counts add up to at most its size.
proof fn separate_groups_fit(first: [Member], second: [Member], room: [Member]) {
  require every member in first { room.has(member) and not second.has(member) }
  require every member in second { room.has(member) }

  claim head_count(first) + head_count(second) <= room.size

  head_count_at_most(first, room.filter(member => not second.has(member)))
  head_count_at_most(second, room.filter(member => second.has(member)))
}
