// Tallies a division of an assembly or a society's meeting.

pub module

part parts/refusals, parts/printing, parts/definitions

must be proved
must not panic
must terminate

// A member's number on the roll. It isn't a name, since two spellings of one name would be counted
// as two members.
pub type Member = distinct Int

// The giver has appointed the holder to vote for them. It's a vote in the lobby where the holder
// voted in person. If there's no such lobby it counts for nothing, so it can't be passed on.
pub data Proxy { giver: Member, holder: Member }

// The clerk's record of one division. A teller or the chair may also vote or abstain.
pub data Division {
  ayes: List<Member>,
  noes: List<Member>,
  tellers: List<Member>,
  chair: Member,
  is_quorum_challenged: Bool = false,  // A quorum that's challenged is counted in either mode.
  abstainers: List<Member> = [],       // They count toward neither the quorum nor the floor.
  roll: List<Member>? = none,          // All the members. Without it, any number counts as one.
  proxies: List<Proxy> = [],           // Their givers aren't listed in the ayes or the noes.
}

// The quorum is the fewest voters who can decide a question. The floor is the fewest participants,
// who are the voters, the tellers and the chair together. Either may be the larger. Only those who
// vote in person count as voters.
pub data StandingOrders { quorum: Size, floor: Size }

// What a question needs in place of more ayes than noes.
pub data SpecialMajority { share: Share, base: Base }

// Each case holds a numerator and a denominator, as in `:at_least(2, 3)`.
pub type Share = at_least(Int, Int) | more_than(Int, Int)

pub type Base =
  | voting       // The ayes and the noes, in person or by proxy.
  | present      // Those voting, the abstainers, the tellers and the chair.
  | all_members  // Everyone on the roll.

const max_denominator = 10_000

// What a special majority comes to in one division.
pub data Requirement { majority: SpecialMajority, base_size: Size, ayes_needed: Size }

pub type Side = aye | no

// How the chair settles a tie. There's never one under a special majority.
pub type CastingRule =
  | chair_casts(Side)  // The chair chooses freely, and has chosen this side.
  | status_quo         // The chair always votes no.
  | denison(Effect)    // Speaker Denison's rule: for more debate, and against all else.
  | no_casting_vote    // The chair has none, or hasn't given it, so the question stays tied.

// What the question would do if it were carried.
pub type Effect = continues_debate | ends_debate | amends | decides_finally

// A division that falls short in both ways is below the floor.
pub type Shortfall = below_floor | no_quorum

pub type Outcome = carried | lost | tied | void(Shortfall)

// The fields are read-only, so that other code can't make a Tally or alter one.
pub type Tally {
  pub readonly outcome: Outcome,
  pub readonly ayes: Size,
  pub readonly noes: Size,
  pub readonly ayes_by_proxy: Size,  // These are included in the ayes.
  pub readonly noes_by_proxy: Size,  // These are included in the noes.
  pub readonly abstentions: Size,
  pub readonly participants: Size,
  pub readonly casting_vote: Side?,        // This is never included in the ayes or the noes.
  pub readonly is_quorum_presumed: Bool,   // It wasn't counted, so it may or may not have been met.
  pub readonly requirement: Requirement?,  // This is none under a simple majority.
}
  // A casting vote settles a tie, and the question goes its way.
  claim if @casting_vote is some(side) {
    @ayes == @noes and @outcome == if side is :aye { Outcome.carried } else { Outcome.lost }
  }

Tally is Equal

// Tallies a division, and counts its quorum from the members who voted in person.
pub fn Division.tally(
  self,
  orders: StandingOrders,
  rule: CastingRule,
  majority: SpecialMajority? = none,
) -> Tally fails VotedTwice | VotedAndAbstained | NotOnRoll | NoRoll | ShareNotAllowed
    uses nothing {
  claim fails == not (@is_in_order() and @can_apply(majority))
  claim if fails VotedTwice { member } { @votes_by(member) > 1 }
  claim if fails VotedAndAbstained { member } { @votes().has(member) and @abstainers.has(member) }
  claim if fails NotOnRoll { member } { @names(member) and not @admits(member) }
  claim if fails NoRoll(_) { majority?.base == :all_members and @roll is none }
  claim if fails ShareNotAllowed { share } { majority?.share == share and not share.is_lawful() }
  claim if succeeds {
    result.reports(self) and @requires(majority, result.requirement)
  }

  claim if succeeds {
    (result.outcome is :void(:below_floor)) == (@participants() < orders.floor)
  }

  claim if succeeds and @participants() >= orders.floor {
    (result.outcome is :void(:no_quorum)) == (@voters().size < orders.quorum)
  }

  claim if succeeds and majority is none { result.follows_the_votes(rule) }
  claim if succeeds and majority is some(special) {
    result.follows_the_share(special.share, @head_count_of(special.base))
  }

  claim if succeeds { not result.is_quorum_presumed }

  decide(self, orders, rule, majority, is_quorum_presumed: false)
}

// Tallies a division without counting its quorum, unless that has been challenged. The floor still
// applies. This is a function of its own, and not an option, so that a program can ban it.
pub restricted fn Division.tally_presuming_quorum(
  self,
  orders: StandingOrders,
  rule: CastingRule,
  majority: SpecialMajority? = none,
) -> Tally fails VotedTwice | VotedAndAbstained | NotOnRoll | NoRoll | ShareNotAllowed
    uses nothing {
  weakens "A question can be decided by fewer voters than the quorum, unless it's challenged."

  claim fails == not (@is_in_order() and @can_apply(majority))
  claim if fails VotedTwice { member } { @votes_by(member) > 1 }
  claim if fails VotedAndAbstained { member } { @votes().has(member) and @abstainers.has(member) }
  claim if fails NotOnRoll { member } { @names(member) and not @admits(member) }
  claim if fails NoRoll(_) { majority?.base == :all_members and @roll is none }
  claim if fails ShareNotAllowed { share } { majority?.share == share and not share.is_lawful() }
  claim if succeeds {
    result.reports(self) and @requires(majority, result.requirement)
  }

  claim if succeeds {
    (result.outcome is :void(:below_floor)) == (@participants() < orders.floor)
  }

  claim if succeeds and @participants() >= orders.floor {
    (result.outcome is :void(:no_quorum))
      == (@is_quorum_challenged and @voters().size < orders.quorum)
  }

  claim if succeeds and majority is none { result.follows_the_votes(rule) }
  claim if succeeds and majority is some(special) {
    result.follows_the_share(special.share, @head_count_of(special.base))
  }

  claim if succeeds { result.is_quorum_presumed == not @is_quorum_challenged }

  decide(self, orders, rule, majority, is_quorum_presumed: not @is_quorum_challenged)
}

// Both calls come here. It's private, since it could presume a quorum past a ban.
fn decide(
  division: Division,
  orders: StandingOrders,
  rule: CastingRule,
  majority: SpecialMajority?,
  is_quorum_presumed: Bool,
) -> Tally {
  givers = division.givers()

  // If several refusals apply, the first one here is given. So a fault in the record comes before
  // one in the majority, and both come before a void question.
  division.check_record(givers)
  requirement = division.requirement(majority, givers)

  count = division.count(givers)
  verdict = if count.shortfall(orders, is_quorum_presumed) is some(reason) {
    Verdict { outcome: :void(reason) }
  } else if requirement is some(special) {
    count.by_special_majority(special)
  } else {
    count.by_simple_majority(rule)
  }

  Tally {
    outcome: verdict.outcome,
    ayes: count.ayes,
    noes: count.noes,
    ayes_by_proxy: givers.ayes.size,
    noes_by_proxy: givers.noes.size,
    abstentions: count.abstentions,
    participants: count.participants,
    casting_vote: verdict.casting_vote,
    is_quorum_presumed,
    requirement,
  }
}

type Verdict { outcome: Outcome, casting_vote: Side? = none }

fn Count.shortfall(self, orders: StandingOrders, is_quorum_presumed: Bool) -> Shortfall? {
  if @participants < orders.floor { return :below_floor }
  if not is_quorum_presumed and @voters < orders.quorum { return :no_quorum }
  none
}

fn Count.by_special_majority(self, requirement: Requirement) -> Verdict {
  Verdict { outcome: if @ayes >= requirement.ayes_needed { :carried } else { :lost } }
}

fn Count.by_simple_majority(self, rule: CastingRule) -> Verdict {
  if @ayes > @noes { return Verdict { outcome: :carried } }
  if @ayes < @noes { return Verdict { outcome: :lost } }

  match side_cast(rule) {
    some(:aye) => Verdict { outcome: :carried, casting_vote: :aye }
    some(:no) => Verdict { outcome: :lost, casting_vote: :no }
    none => Verdict { outcome: :tied }
  }
}

fn side_cast(rule: CastingRule) -> Side? {
  match rule {
    :chair_casts(side) => side
    :status_quo => :no
    :denison(:continues_debate) => :aye
    :denison(:ends_debate | :amends | :decides_finally) => :no
    :no_casting_vote => none
  }
}

fn Division.requirement(self, majority: SpecialMajority?, givers: Givers) -> Requirement? {
  special = try majority
  if not special.share.is_allowed() { fail ShareNotAllowed { share: special.share } }

  base_size = @size_of(special.base, givers)
  Requirement { majority: special, base_size, ayes_needed: special.share.ayes_needed(base_size) }
}

fn Share.is_allowed(self) -> Bool {
  match self {
    :at_least(numerator, denominator) =>
      0 < numerator <= denominator <= max_denominator and 2 * numerator > denominator
    :more_than(numerator, denominator) =>
      0 < numerator < denominator <= max_denominator and 2 * numerator >= denominator
  }
}

fn Share.ayes_needed(self, base_size: Size) -> Size {
  require @is_allowed()

  match self {
    :at_least(numerator, denominator) =>
      max(base_size.mul_div(numerator, denominator, :ceiling) else never, 1)
    :more_than(numerator, denominator) =>
      (base_size.mul_div(numerator, denominator, :floor) else never) + 1
  }
}

fn Division.size_of(self, base: Base, givers: Givers) -> Size {
  match base {
    :voting => @ayes.size + @noes.size + givers.ayes.size + givers.noes.size
    :present => count_once_each(@voting(givers) + @abstainers + @tellers + [@chair])
    :all_members => count_once_each(@roll else fail NoRoll {})
  }
}

type Count {
  ayes: Size,    // These include the votes by proxy.
  noes: Size,    // So do these.
  voters: Size,  // These voted in person.
  abstentions: Size,
  participants: Size,
}

// The ayes, the noes and the voters are taken as listed, so the record has to have been checked.
fn Division.count(self, givers: Givers) -> Count {
  proved require givers.ayes == @represented_in(@ayes) and givers.noes == @represented_in(@noes)

  claim result.ayes == @votes_in(@ayes) and result.noes == @votes_in(@noes)
  claim result.voters == @voters().size
  claim result.abstentions == head_count(@abstainers)
  claim result.participants == @participants()

  Count {
    ayes: @ayes.size + givers.ayes.size,
    noes: @noes.size + givers.noes.size,
    voters: @ayes.size + @noes.size,
    abstentions: count_once_each(@abstainers),
    participants: @count_participants(),
  }
}

// This doesn't join the lists for `count_once_each`, which would copy the lobbies.
fn Division.count_participants(self) -> Size {
  claim result == @participants()

  var participants = Set.of(@ayes)
  participants.extend(@noes)
  participants.extend(@tellers)
  participants.add(@chair)
  proof head_count_is_size(@voters() + @tellers + [@chair], participants.keys())
  participants.size
}

// A list that has each of these members once, and nobody else, is as long as their head count.
proof fn head_count_is_size(members: [Member], once_each: [Member]) {
  require once_each.all_distinct(member => member)
  require every member: Member { once_each.has(member) == members.has(member) }

  claim head_count(members) == once_each.size

  last = members.last() else return
  earlier = members[..members.size - 1]
  if earlier.has(last) {
    head_count_is_size(earlier, once_each)
  } else {
    head_count_is_size(earlier, once_each.filter(member => member != last))
  }
}

// Those who voted by proxy on each side. They're found once for a tally, and passed to each step.
type Givers { ayes: List<Member>, noes: List<Member> }

fn Division.givers(self) -> Givers { Givers { ayes: @givers_to(@ayes), noes: @givers_to(@noes) } }

// The giver of each proxy that's held by a member in this lobby.
fn Division.givers_to(self, lobby: [Member]) -> List<Member> {
  claim result == @represented_in(lobby)

  if @proxies.is_empty() { return [] }  // This saves making a set of the whole lobby.

  listed = Set.of(lobby)
  @proxies.filter(proxy => listed.has(proxy.holder)).map(proxy => proxy.giver)
}

// Those who voted, in person or by proxy, once for each vote.
fn Division.voting(self, givers: Givers) -> List<Member> {
  @ayes + @noes + givers.ayes + givers.noes
}

fn count_once_each(members: [Member]) -> Size {
  claim result == head_count(members)

  var seen = Set<Member>()
  for at, member in members {
    invariant every other: Member { seen.has(other) == members[..at].has(other) }

    seen.add(member)
  }

  seen.size
}
