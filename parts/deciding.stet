// The steps of a tally, and the rules that turn its counts into an outcome.

part of quorum

// Both calls come here. It's private, since it could presume a quorum past a ban.
fn decide(
  division: Division,
  orders: StandingOrders,
  rule: CastingRule,
  majority: SpecialMajority?,
  is_quorum_presumed: Bool,
) -> Tally {
  givers = division.givers()

  // If several refusals apply, the first one here is given. So a fault in the record comes before
  // one in the majority, and both come before a void question.
  division.check_record(givers)
  requirement = division.requirement(majority, givers)

  count = division.count(givers)
  verdict = if count.shortfall(orders, is_quorum_presumed) is some(reason) {
    Verdict { outcome: :void(reason) }
  } else if requirement is some(special) {
    count.by_special_majority(special)
  } else {
    count.by_simple_majority(rule)
  }

  Tally {
    outcome: verdict.outcome,
    ayes: count.ayes,
    noes: count.noes,
    ayes_by_proxy: givers.ayes.size,
    noes_by_proxy: givers.noes.size,
    abstentions: count.abstentions,
    participants: count.participants,
    casting_vote: verdict.casting_vote,
    is_quorum_presumed,
    requirement,
  }
}

type Verdict { outcome: Outcome, casting_vote: Side? = none }

fn Count.shortfall(self, orders: StandingOrders, is_quorum_presumed: Bool) -> Shortfall? {
  if @participants < orders.floor { return :below_floor }
  if not is_quorum_presumed and @voters < orders.quorum { return :no_quorum }
  none
}

fn Count.by_simple_majority(self, rule: CastingRule) -> Verdict {
  if @ayes > @noes { return Verdict { outcome: :carried } }
  if @ayes < @noes { return Verdict { outcome: :lost } }

  match side_cast(rule) {
    some(:aye) => Verdict { outcome: :carried, casting_vote: :aye }
    some(:no) => Verdict { outcome: :lost, casting_vote: :no }
    none => Verdict { outcome: :tied }
  }
}

fn side_cast(rule: CastingRule) -> Side? {
  match rule {
    :chair_casts(side) => side
    :status_quo => :no
    :denison(:continues_debate) => :aye
    :denison(:ends_debate | :amends | :decides_finally) => :no
    :no_casting_vote => none
  }
}

fn Count.by_special_majority(self, requirement: Requirement) -> Verdict {
  Verdict { outcome: if @ayes >= requirement.ayes_needed { :carried } else { :lost } }
}

// Refuses a majority that can't be applied, for its share first and then for a missing roll.
fn Division.requirement(self, majority: SpecialMajority?, givers: Givers) -> Requirement? {
  special = try majority
  if not special.share.is_allowed() { fail ShareNotAllowed { share: special.share } }

  base_size = @size_of(special.base, givers)
  Requirement { majority: special, base_size, ayes_needed: special.share.ayes_needed(base_size) }
}

const max_denominator = 10_000

fn Share.is_allowed(self) -> Bool {
  match self {
    :at_least(numerator, denominator) =>
      0 < numerator <= denominator <= max_denominator and 2 * numerator > denominator
    :more_than(numerator, denominator) =>
      0 < numerator < denominator <= max_denominator and 2 * numerator >= denominator
  }
}

fn Share.ayes_needed(self, base_size: Size) -> Size {
  require @is_allowed()

  match self {
    :at_least(numerator, denominator) =>
      max(base_size.mul_div(numerator, denominator, :ceiling) else never, 1)
    :more_than(numerator, denominator) =>
      (base_size.mul_div(numerator, denominator, :floor) else never) + 1
  }
}
