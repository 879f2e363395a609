// Counts the votes and the members in a division.

part of quorum

// Those who voted by proxy on each side. They're found once for a tally, and passed to each step.
type Givers { ayes: List<Member>, noes: List<Member> }

fn Division.givers(self) -> Givers { Givers { ayes: @givers_to(@ayes), noes: @givers_to(@noes) } }

// The giver of each proxy that's held by a member in this lobby.
fn Division.givers_to(self, lobby: [Member]) -> List<Member> {
  claim result == @represented_in(lobby)

  if @proxies.is_empty() { return [] }  // This saves making a set of the whole lobby.

  listed = Set.of(lobby)
  @proxies.filter(proxy => listed.has(proxy.holder)).map(proxy => proxy.giver)
}

// Those who voted, in person or by proxy, once for each vote.
fn Division.voting(self, givers: Givers) -> List<Member> {
  @ayes + @noes + givers.ayes + givers.noes
}

type Count {
  ayes: Size,    // These include the votes by proxy.
  noes: Size,    // So do these.
  voters: Size,  // These voted in person.
  abstentions: Size,
  participants: Size,
}

// The ayes, the noes and the voters are taken as listed, so the record has to have been checked.
fn Division.count(self, givers: Givers) -> Count {
  proved require givers.ayes == @represented_in(@ayes) and givers.noes == @represented_in(@noes)

  claim result.ayes == @votes_in(@ayes) and result.noes == @votes_in(@noes)
  claim result.voters == @voters().size
  claim result.abstentions == head_count(@abstainers)
  claim result.participants == @participants()

  Count {
    ayes: @ayes.size + givers.ayes.size,
    noes: @noes.size + givers.noes.size,
    voters: @ayes.size + @noes.size,
    abstentions: count_once_each(@abstainers),
    participants: @count_participants(),
  }
}

// This doesn't join the lists for `count_once_each`, which would copy the lobbies.
fn Division.count_participants(self) -> Size {
  claim result == @participants()

  var participants = Set.of(@ayes)
  participants.extend(@noes)
  participants.extend(@tellers)
  participants.add(@chair)
  proof head_count_is_size(@voters() + @tellers + [@chair], participants.keys())
  participants.size
}

fn Division.size_of(self, base: Base, givers: Givers) -> Size {
  match base {
    :voting => @ayes.size + @noes.size + givers.ayes.size + givers.noes.size
    :present => count_once_each(@voting(givers) + @abstainers + @tellers + [@chair])
    :all_members => count_once_each(@roll else fail NoRoll {})
  }
}

fn count_once_each(members: [Member]) -> Size {
  claim result == head_count(members)

  var seen = Set<Member>()
  for at, member in members {
    invariant every other: Member { seen.has(other) == members[..at].has(other) }

    seen.add(member)
  }

  seen.size
}

// A list that has each of these members once, and nobody else, is as long as their head count.
proof fn head_count_is_size(members: [Member], once_each: [Member]) {
  require once_each.all_distinct(member => member)
  require every member: Member { once_each.has(member) == members.has(member) }

  claim head_count(members) == once_each.size

  last = members.last() else return
  earlier = members[..members.size - 1]
  if earlier.has(last) {
    head_count_is_size(earlier, once_each)
  } else {
    head_count_is_size(earlier, once_each.filter(member => member != last))
  }
}
