// Tallies a division of an assembly or a society's meeting.

pub module

must be proved
must not panic

// A member's number on the roll. It isn't a name, since two spellings of one name would be counted
// as two members.
pub type Member = distinct Int

// The clerk's record of one division. A teller or the chair may also be among the voters.
pub data Division { ayes: List<Member>, noes: List<Member>, tellers: List<Member>, chair: Member }

// The record has this member twice in one lobby, or in both. Only the clerk can say which entry is
// the mistake, so it isn't tallied.
pub data VotedTwice { member: Member }

VotedTwice is Shown {
  fn text(self) -> Text { "member {Int(@member)} is recorded as voting more than once" }
}

// The participants are the voters, the tellers and the chair together, with each counted once.
pub data Count { ayes: Size, noes: Size, participants: Size }

fn Division.count(self) -> Count fails VotedTwice {
  claim fails == not @voters().all_distinct(member => member)
  claim if fails VotedTwice { member } { @voters().count(voter => voter == member) > 1 }
  claim if succeeds { result.ayes == @ayes.size and result.noes == @noes.size }
  claim if succeeds { result.participants == @participants() }

  if first_repeated(@ayes + @noes) is some(member) { fail VotedTwice { member } }
  participants = count_once_each(@ayes + @noes + @tellers + [@chair])
  Count { ayes: @ayes.size, noes: @noes.size, participants }
}

fn first_repeated(members: [Member]) -> Member? {
  claim (result is none) == members.all_distinct(member => member)
  claim if result is some(repeated) { members.count(member => member == repeated) > 1 }

  var seen = Set<Member>()
  for at, member in members {
    invariant every other: Member { seen.has(other) == members[..at].has(other) }
    invariant members[..at].all_distinct(other => other)

    if seen.has(member) {
      prove members[..at + 1].count(other => other == member) > 1
      return member
    }

    seen.add(member)
  }

  none
}

fn count_once_each(members: [Member]) -> Size {
  claim result == head_count(members)

  var seen = Set<Member>()
  for at, member in members {
    invariant every other: Member { seen.has(other) == members[..at].has(other) }
    invariant seen.size == head_count(members[..at])

    seen.add(member)
  }

  seen.size
}

// The claims above are written in terms of these definitions.

pub spec fn Division.voters(self) -> [Member] { @ayes + @noes }

pub spec fn Division.participants(self) -> Int { head_count(@voters() + @tellers + [@chair]) }

// How many different members a list names.
spec fn head_count(members: [Member]) -> Int {
  last = members.last() else return 0
  earlier = members[..members.size - 1]
  head_count(earlier) + if earlier.has(last) { 0 } else { 1 }
}
