// Tallies a division of an assembly or a society's meeting. This file has the two calls, and then
// the types that they take and return. The failures are in parts/refusals.stet.

pub module

// To follow a tally, start at `decide`. These are parts and not modules, so that they can share it
// without its being public.
part parts/deciding, parts/refusals, parts/counting, parts/printing, parts/definitions

must be proved
must not panic
must terminate

// --- The two calls ---
// Each states its claims in full, since a caller can rely only on the claims of the function that
// it calls, and `decide` is private. They differ only in the claims on `:no_quorum` and on
// `is_quorum_presumed`, so make any other change to both. parts/definitions.stet has their terms.

// Tallies a division, and counts its quorum from the members who voted in person.
pub fn Division.tally(
  self,
  orders: StandingOrders,
  rule: CastingRule,
  majority: SpecialMajority? = none,
) -> Tally fails VotedTwice | VotedAndAbstained | NotOnRoll | NoRoll | ShareNotAllowed
    uses nothing {
  claim fails == not (@is_in_order() and @can_apply(majority))
  claim if fails VotedTwice { member } { @votes_by(member) > 1 }
  claim if fails VotedAndAbstained { member } { @votes().has(member) and @abstainers.has(member) }
  claim if fails NotOnRoll { member } { @names(member) and not @admits(member) }
  claim if fails NoRoll(_) { majority?.base == :all_members and @roll is none }
  claim if fails ShareNotAllowed { share } { majority?.share == share and not share.is_lawful() }
  claim if succeeds {
    result.reports(self) and @requires(majority, result.requirement)
  }

  claim if succeeds {
    (result.outcome is :void(:below_floor)) == (@participants() < orders.floor)
  }

  claim if succeeds and @participants() >= orders.floor {
    (result.outcome is :void(:no_quorum)) == (@voters().size < orders.quorum)
  }

  claim if succeeds and majority is none { result.follows_the_votes(rule) }
  claim if succeeds and majority is some(special) {
    result.follows_the_share(special.share, @head_count_of(special.base))
  }

  claim if succeeds { not result.is_quorum_presumed }

  decide(self, orders, rule, majority, is_quorum_presumed: false)
}

// Tallies a division without counting its quorum, unless that has been challenged. The floor still
// applies. This is a function of its own, and not an option, so that a program can ban it.
pub restricted fn Division.tally_presuming_quorum(
  self,
  orders: StandingOrders,
  rule: CastingRule,
  majority: SpecialMajority? = none,
) -> Tally fails VotedTwice | VotedAndAbstained | NotOnRoll | NoRoll | ShareNotAllowed
    uses nothing {
  weakens "A question can be decided by fewer voters than the quorum, unless it's challenged."

  claim fails == not (@is_in_order() and @can_apply(majority))
  claim if fails VotedTwice { member } { @votes_by(member) > 1 }
  claim if fails VotedAndAbstained { member } { @votes().has(member) and @abstainers.has(member) }
  claim if fails NotOnRoll { member } { @names(member) and not @admits(member) }
  claim if fails NoRoll(_) { majority?.base == :all_members and @roll is none }
  claim if fails ShareNotAllowed { share } { majority?.share == share and not share.is_lawful() }
  claim if succeeds {
    result.reports(self) and @requires(majority, result.requirement)
  }

  claim if succeeds {
    (result.outcome is :void(:below_floor)) == (@participants() < orders.floor)
  }

  claim if succeeds and @participants() >= orders.floor {
    (result.outcome is :void(:no_quorum))
      == (@is_quorum_challenged and @voters().size < orders.quorum)
  }

  claim if succeeds and majority is none { result.follows_the_votes(rule) }
  claim if succeeds and majority is some(special) {
    result.follows_the_share(special.share, @head_count_of(special.base))
  }

  claim if succeeds { result.is_quorum_presumed == not @is_quorum_challenged }

  decide(self, orders, rule, majority, is_quorum_presumed: not @is_quorum_challenged)
}

// --- What they take ---

// A member's number on the roll. It isn't a name, since two spellings of one name would be counted
// as two members.
pub type Member = distinct Int

// The giver has appointed the holder to vote for them. It's a vote in the lobby where the holder
// voted in person. If there's no such lobby it counts for nothing, so it can't be passed on.
pub data Proxy { giver: Member, holder: Member }

// The clerk's record of one division. A teller or the chair may also vote or abstain.
pub data Division {
  ayes: List<Member>,
  noes: List<Member>,
  tellers: List<Member>,
  chair: Member,
  is_quorum_challenged: Bool = false,  // A quorum that's challenged is counted in either mode.
  abstainers: List<Member> = [],       // They count toward neither the quorum nor the floor.
  roll: List<Member>? = none,          // All the members. Without it, any number counts as one.
  proxies: List<Proxy> = [],           // Their givers aren't listed in the ayes or the noes.
}

// The quorum is the fewest voters who can decide a question. The floor is the fewest participants,
// who are the voters, the tellers and the chair together. Either may be the larger. Only those who
// vote in person count as voters.
pub data StandingOrders { quorum: Size, floor: Size }

// What a question needs in place of more ayes than noes.
pub data SpecialMajority { share: Share, base: Base }

// Each case holds a numerator and a denominator, as in `:at_least(2, 3)`.
pub type Share = at_least(Int, Int) | more_than(Int, Int)

pub type Base =
  | voting       // The ayes and the noes, in person or by proxy.
  | present      // Those voting, the abstainers, the tellers and the chair.
  | all_members  // Everyone on the roll.

pub type Side = aye | no

// How the chair settles a tie. There's never one under a special majority.
pub type CastingRule =
  | chair_casts(Side)  // The chair chooses freely, and has chosen this side.
  | status_quo         // The chair always votes no.
  | denison(Effect)    // Speaker Denison's rule: for more debate, and against all else.
  | no_casting_vote    // The chair has none, or hasn't given it, so the question stays tied.

// What the question would do if it were carried.
pub type Effect = continues_debate | ends_debate | amends | decides_finally

// --- What they return ---

// A division that falls short in both ways is below the floor.
pub type Shortfall = below_floor | no_quorum

pub type Outcome = carried | lost | tied | void(Shortfall)

// What a special majority comes to in one division.
pub data Requirement { majority: SpecialMajority, base_size: Size, ayes_needed: Size }

// The fields are read-only, so that other code can't make a Tally or alter one.
pub type Tally {
  pub readonly outcome: Outcome,
  pub readonly ayes: Size,
  pub readonly noes: Size,
  pub readonly ayes_by_proxy: Size,  // These are included in the ayes.
  pub readonly noes_by_proxy: Size,  // These are included in the noes.
  pub readonly abstentions: Size,
  pub readonly participants: Size,
  pub readonly casting_vote: Side?,        // This is never included in the ayes or the noes.
  pub readonly is_quorum_presumed: Bool,   // It wasn't counted, so it may or may not have been met.
  pub readonly requirement: Requirement?,  // This is none under a simple majority.
}
  // A casting vote settles a tie, and the question goes its way.
  claim if @casting_vote is some(side) {
    @ayes == @noes and @outcome == if side is :aye { Outcome.carried } else { Outcome.lost }
  }

Tally is Equal
