// Tallies a division of an assembly or a society's meeting.

pub module

must be proved
must not panic

// A member's number on the roll. It isn't a name, since two spellings of one name would be counted
// as two members.
pub type Member = distinct Int

// The clerk's record of one division. A teller or the chair may also be among the voters.
pub data Division { ayes: List<Member>, noes: List<Member>, tellers: List<Member>, chair: Member }

// The record has this member twice in one lobby, or in both. Only the clerk can say which entry is
// the mistake, so it isn't tallied.
pub data VotedTwice { member: Member }

VotedTwice is Shown {
  fn text(self) -> Text { "member {Int(@member)} is recorded as voting more than once" }
}

// The quorum is the fewest voters who can decide a question. The floor is the fewest participants,
// who are the voters, the tellers and the chair together. Either may be the larger.
pub data StandingOrders { quorum: Size, floor: Size }

// A division that falls short in both ways is below the floor.
pub type Shortfall = below_floor | no_quorum

pub type Outcome = carried | lost | tied | void(Shortfall)

// The fields are read-only, so that other code can't make a Tally or alter one.
pub type Tally {
  pub readonly outcome: Outcome,
  pub readonly ayes: Size,
  pub readonly noes: Size,
  pub readonly participants: Size,
}

Tally is Equal

// Tallies a division, and counts its quorum from the members who voted.
pub fn Division.tally(self, orders: StandingOrders) -> Tally fails VotedTwice uses nothing {
  claim fails == not @has_distinct_voters()
  claim if fails VotedTwice { member } { @votes_by(member) > 1 }
  claim if succeeds { result.reports(self) }
  claim if succeeds {
    (result.outcome is :void(:below_floor)) == (@participants() < orders.floor)
  }

  claim if succeeds and @participants() >= orders.floor {
    (result.outcome is :void(:no_quorum)) == (@voters().size < orders.quorum)
  }

  claim if succeeds and result.outcome is not :void(_) { result.follows_the_votes() }

  decide(@count(), orders)
}

type Count { ayes: Size, noes: Size, participants: Size }

fn decide(count: Count, orders: StandingOrders) -> Tally {
  Count { ayes, noes, participants } = count
  outcome: Outcome = if count.shortfall(orders) is some(shortfall) {
    :void(shortfall)
  } else if ayes == noes {
    :tied
  } else if ayes > noes {
    :carried
  } else {
    :lost
  }

  Tally { outcome, ayes, noes, participants }
}

fn Count.shortfall(self, orders: StandingOrders) -> Shortfall? {
  if @participants < orders.floor { return :below_floor }
  if @ayes + @noes < orders.quorum { return :no_quorum }
  none
}

fn Division.count(self) -> Count fails VotedTwice {
  claim fails == not @has_distinct_voters()
  claim if fails VotedTwice { member } { @votes_by(member) > 1 }
  claim if succeeds { result.ayes == @ayes.size and result.noes == @noes.size }
  claim if succeeds { result.participants == @participants() }

  if first_repeated(@ayes + @noes) is some(member) { fail VotedTwice { member } }
  participants = count_once_each(@ayes + @noes + @tellers + [@chair])
  Count { ayes: @ayes.size, noes: @noes.size, participants }
}

fn first_repeated(members: [Member]) -> Member? {
  claim (result is none) == members.all_distinct(member => member)
  claim if result is some(repeated) { members.count(member => member == repeated) > 1 }

  var seen = Set<Member>()
  for at, member in members {
    invariant every other: Member { seen.has(other) == members[..at].has(other) }
    invariant members[..at].all_distinct(other => other)

    if seen.has(member) {
      prove members[..at + 1].count(other => other == member) > 1
      return member
    }

    seen.add(member)
  }

  none
}

fn count_once_each(members: [Member]) -> Size {
  claim result == head_count(members)

  var seen = Set<Member>()
  for at, member in members {
    invariant every other: Member { seen.has(other) == members[..at].has(other) }
    invariant seen.size == head_count(members[..at])

    seen.add(member)
  }

  seen.size
}

// The claims above are written in terms of these definitions.

pub spec fn Division.voters(self) -> [Member] { @ayes + @noes }

pub spec fn Division.has_distinct_voters(self) -> Bool { @voters().all_distinct(member => member) }

pub spec fn Division.votes_by(self, member: Member) -> Int {
  @voters().count(voter => voter == member)
}

pub spec fn Division.participants(self) -> Int { head_count(@voters() + @tellers + [@chair]) }

// How many different members a list names.
spec fn head_count(members: [Member]) -> Int {
  last = members.last() else return 0
  earlier = members[..members.size - 1]
  head_count(earlier) + if earlier.has(last) { 0 } else { 1 }
}

pub spec fn Tally.reports(self, division: Division) -> Bool {
  @ayes == division.ayes.size
    and @noes == division.noes.size
    and @participants == division.participants()
}

pub spec fn Tally.follows_the_votes(self) -> Bool {
  @outcome == if @ayes > @noes { :carried } else if @ayes < @noes { :lost } else { :tied }
}
