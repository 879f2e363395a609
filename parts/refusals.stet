// The five failures, and the check of the clerk's record, which gives the first three. The two
// about a majority come from `Division.requirement`.

part of quorum

// The record has this member twice in one lobby, or in both, in person or by proxy. Only the clerk
// can say which entry is the mistake, so it isn't tallied.
pub data VotedTwice { member: Member }

VotedTwice is Shown {
  fn text(self) -> Text { "member {Int(@member)} is recorded as voting more than once" }
}

// The record has this member in a lobby, in person or by proxy, and among the abstainers.
pub data VotedAndAbstained { member: Member }

VotedAndAbstained is Shown {
  fn text(self) -> Text {
    "member {Int(@member)} is recorded as both voting and abstaining"
  }
}

// A voter, an abstainer, a teller, the chair, or the giver or the holder of any proxy has this
// number, and the roll doesn't.
pub data NotOnRoll { member: Member }

NotOnRoll is Shown {
  fn text(self) -> Text { "number {Int(@member)} is not on the roll" }
}

pub data NoRoll {}

NoRoll is Shown {
  fn text(self) -> Text { "a majority of all members needs a roll, and none was given" }
}

// A share has to ask for over half of its base, and for no more than all of it. Its denominator is
// from 1 to `max_denominator`.
pub data ShareNotAllowed { share: Share }

ShareNotAllowed is Shown {
  fn text(self) -> Text { "{@share} is not an allowed share for a special majority" }
}

// Refuses a record that would count a member twice, or that names a stranger. If it has several
// faults, the first test here decides which is given.
fn Division.check_record(self, givers: Givers) fails VotedTwice | VotedAndAbstained | NotOnRoll {
  proved require givers.ayes == @represented_in(@ayes) and givers.noes == @represented_in(@noes)

  claim fails == not @is_in_order()
  claim if fails VotedTwice { member } { @votes_by(member) > 1 }
  claim if fails VotedAndAbstained { member } { @votes().has(member) and @abstainers.has(member) }
  claim if fails NotOnRoll { member } { @names(member) and not @admits(member) }

  voting = @voting(givers)
  if first_repeated(voting) is some(member) { fail VotedTwice { member } }
  if first_among(voting, @abstainers) is some(member) { fail VotedAndAbstained { member } }
  if @roll is some(roll) and first_outside(@named(), roll) is some(member) {
    fail NotOnRoll { member }
  }
}

// Every number in the record, other than the roll. An unused proxy's are included, since a mistyped
// holder looks just like one who didn't vote.
fn Division.named(self) -> List<Member> {
  claim every member: Member { result.has(member) == @names(member) }

  givers = @proxies.map(proxy => proxy.giver)
  holders = @proxies.map(proxy => proxy.holder)
  @ayes + @noes + givers + holders + @abstainers + @tellers + [@chair]
}

fn first_repeated(members: [Member]) -> Member? {
  claim (result is none) == members.all_distinct(member => member)
  claim if result is some(repeated) { members.count(member => member == repeated) > 1 }

  var seen = Set<Member>()
  for at, member in members {
    invariant every other: Member { seen.has(other) == members[..at].has(other) }

    if seen.has(member) { return member }

    seen.add(member)
  }

  none
}

fn first_among(members: [Member], others: [Member]) -> Member? {
  listed = Set.of(others)
  members.first_where(member => listed.has(member))
}

fn first_outside(members: [Member], roll: [Member]) -> Member? {
  listed = Set.of(roll)
  members.first_where(member => not listed.has(member))
}
