// The terms that the claims are written in. None of this is built into a program.
//
// Some of these mirror the code on purpose, as `represented_in` does `givers_to`, `attendance` does
// `size_of` and `is_lawful` does `is_allowed`. Don't merge them, or have one call the other, since
// one slip would then change both the code and the claim that checks it.
//
// Other programs may use the `pub` ones in their own claims, so those have to keep their names.

part of quorum

// --- Who voted, and who was there ---

// Those who voted in person.
pub spec fn Division.voters(self) -> [Member] { @ayes + @noes }

// Those who voted by proxy in a lobby, once for each such vote.
pub spec fn Division.represented_in(self, lobby: [Member]) -> [Member] {
  @proxies.filter(proxy => lobby.has(proxy.holder)).map(proxy => proxy.giver)
}

pub spec fn Division.votes_in(self, lobby: [Member]) -> Int {
  lobby.size + @represented_in(lobby).size
}

// Whose vote each one is, in person or by proxy.
pub spec fn Division.votes(self) -> [Member] {
  @voters() + @represented_in(@ayes) + @represented_in(@noes)
}

pub spec fn Division.votes_by(self, member: Member) -> Int {
  @votes().count(voter => voter == member)
}

// Those present, including those who voted by proxy. A member is listed for each part they had.
pub spec fn Division.attendance(self) -> [Member] { @votes() + @abstainers + @tellers + [@chair] }

pub spec fn Division.participants(self) -> Int { head_count(@voters() + @tellers + [@chair]) }

pub spec fn Division.head_count_of(self, base: Base) -> Int {
  match base {
    :voting => @votes().size
    :present => head_count(@attendance())
    :all_members => if @roll is some(roll) { head_count(roll) } else { 0 }
  }
}

// How many different members a list names.
pub spec fn head_count(members: [Member]) -> Int {
  last = members.last() else return 0
  earlier = members[..members.size - 1]
  head_count(earlier) + if earlier.has(last) { 0 } else { 1 }
}

// --- What is refused ---

// Nothing in the record calls for a refusal.
pub spec fn Division.is_in_order(self) -> Bool {
  @has_distinct_voters()
    and (every member in @votes() { not @abstainers.has(member) })
    and (every member: Member {
      if @names(member) { @admits(member) }
    })
}

// No member has two votes. Unlike `voters`, this covers the votes by proxy too.
pub spec fn Division.has_distinct_voters(self) -> Bool { @votes().all_distinct(member => member) }

// The number is somewhere in the record, other than the roll, whether or not it's counted.
pub spec fn Division.names(self, member: Member) -> Bool {
  @ayes.has(member)
    or @noes.has(member)
    or @abstainers.has(member)
    or @tellers.has(member)
    or @chair == member
    or (any proxy in @proxies { proxy.giver == member or proxy.holder == member })
}

// The number is on the roll, or there's no roll.
pub spec fn Division.admits(self, member: Member) -> Bool {
  if @roll is some(roll) { roll.has(member) } else { true }
}

// Nothing about the majority calls for a refusal.
pub spec fn Division.can_apply(self, majority: SpecialMajority?) -> Bool {
  special = majority else return true
  special.share.is_lawful() and (special.base is not :all_members or @roll is not none)
}

pub spec fn Share.is_lawful(self) -> Bool {
  match self {
    :at_least(n, d) => 1 <= d <= 10_000 and d < 2 * n and n <= d
    :more_than(n, d) => 1 <= d <= 10_000 and d <= 2 * n and n < d
  }
}

// --- What a tally says ---

pub spec fn Tally.reports(self, division: Division) -> Bool {
  @ayes == division.votes_in(division.ayes)
    and @noes == division.votes_in(division.noes)
    and @ayes_by_proxy == division.represented_in(division.ayes).size
    and @noes_by_proxy == division.represented_in(division.noes).size
    and @abstentions == head_count(division.abstainers)
    and @participants == division.participants()
}

pub spec fn Tally.follows_the_votes(self, rule: CastingRule) -> Bool {
  if @outcome is :void(_) { return @casting_vote is none }
  if @ayes > @noes { return @outcome is :carried and @casting_vote is none }
  if @ayes < @noes { return @outcome is :lost and @casting_vote is none }

  match rule {
    :no_casting_vote => @outcome is :tied and @casting_vote is none
    :chair_casts(:aye) | :denison(:continues_debate) =>
      @outcome is :carried and @casting_vote == :aye
    else => @outcome is :lost and @casting_vote == :no
  }
}

pub spec fn Tally.follows_the_share(self, share: Share, base_size: Int) -> Bool {
  if @casting_vote is not none { return false }
  if @outcome is :void(_) { return true }

  if share.is_met_by(@ayes, base_size) { @outcome is :carried } else { @outcome is :lost }
}

// The requirement has the majority as given, the size of its base and the fewest ayes that meet it.
pub spec fn Division.requires(self, majority: SpecialMajority?, requirement: Requirement?) -> Bool {
  special = majority else return requirement is none
  requirement is some(stated)
    and stated.majority == special
    and stated.base_size == @head_count_of(special.base)
    and special.share.is_met_by(stated.ayes_needed, stated.base_size)
    and not special.share.is_met_by(stated.ayes_needed - 1, stated.base_size)
}

// There's an aye, and the ayes meet the share, with nothing rounded.
pub spec fn Share.is_met_by(self, ayes: Int, base_size: Int) -> Bool {
  match self {
    :at_least(n, d) => ayes >= 1 and ayes * d >= n * base_size
    :more_than(n, d) => ayes >= 1 and ayes * d > n * base_size
  }
}

// --- What is printed ---

// The first half of a tally's line, up to the outcome.
spec fn Tally.minuted_counts(self) -> [u8] {
  ayes = "Ayes ".bytes + minuted_side(@ayes, @ayes_by_proxy)
  noes = ", noes ".bytes + minuted_side(@noes, @noes_by_proxy)
  if @abstentions > 0 {
    ayes + noes + ", abstentions {@abstentions}: ".bytes
  } else {
    ayes + noes + ": ".bytes
  }
}

spec fn minuted_side(votes: Size, by_proxy: Size) -> [u8] {
  if by_proxy > 0 { "{votes} ({by_proxy} by proxy)".bytes } else { "{votes}".bytes }
}

// The second half of a tally's line, from the outcome on.
spec fn Tally.minuted_decision(self) -> [u8] {
  verdict = match (@outcome, @casting_vote) {
    (:carried, none) => "carried"
    (:carried, some(_)) => "carried on the chair's casting vote"
    (:lost, none) => "lost"
    (:lost, some(_)) => "lost on the chair's casting vote"
    (:tied, _) => "tied"
    (:void(:below_floor), _) => "void, as voters, tellers and chair are below the floor"
    (:void(:no_quorum), _) => "void, as there is no quorum"
  }

  decision = match (@outcome, @requirement) {
    (:void(_), _) | (_, none) => verdict.bytes
    (_, some(special)) => verdict.bytes + "; ".bytes + special.minuted()
  }

  if @is_quorum_presumed { decision + " (quorum presumed)".bytes } else { decision }
}

spec fn Requirement.minuted(self) -> [u8] {
  share = match @majority.share {
    :at_least(n, d) => "at least {n}/{d}".bytes
    :more_than(n, d) => "more than {n}/{d}".bytes
  }

  base = match @majority.base {
    :voting => " of {@base_size} voting)".bytes
    :present => " of {@base_size} present)".bytes
    :all_members => " of {@base_size} on the roll)".bytes
  }

  "ayes needed {@ayes_needed} (".bytes + share + base
}
