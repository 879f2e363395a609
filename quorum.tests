fn members(numbers: [Int]) -> List<Member> { numbers.map(number => Member(number)) }

// Member 100 is in the chair.
fn recorded(ayes: [Int], noes: [Int], tellers: [Int] = []) -> Division {
  Division {
    ayes: members(ayes),
    noes: members(noes),
    tellers: members(tellers),
    chair: Member(100),
  }
}

test "the voters, the tellers and the chair are all participants" {
  expect recorded([1, 2, 3], [4], [5, 6]).count() == Count { ayes: 3, noes: 1, participants: 7 }
  expect recorded([], []).count() == Count { ayes: 0, noes: 0, participants: 1 }
}

test "a member who has several parts in a division is one participant" {
  division = recorded([1, 100], [2], [1, 2, 3, 3, 100])
  expect division.count() == Count { ayes: 2, noes: 1, participants: 4 }
}

test "a member who is recorded as voting twice is named" {
  division = each(recorded([7, 1, 7], [2]), recorded([1], [7, 2, 7]), recorded([1, 7], [7, 2]))
  expect division.count() fails VotedTwice { member: Member(7) }
}

expect "{VotedTwice { member: Member(7) }}" == "member 7 is recorded as voting more than once"

// A division in which no member has two parts.
fn sized(ayes: Size, noes: Size, tellers: Size) -> Division {
  Division {
    ayes: List.filled_by(ayes, at => Member(at)),
    noes: List.filled_by(noes, at => Member(ayes + at)),
    tellers: List.filled_by(tellers, at => Member(ayes + noes + at)),
    chair: Member(-1),
  }
}

const society = StandingOrders { quorum: 6, floor: 5 }

test "a quorate division goes to the side with more votes" {
  expect sized(4, 2, 2).tally(society)
    == Tally { outcome: :carried, ayes: 4, noes: 2, participants: 9 }
  expect sized(2, 4, 2).tally(society).outcome == :lost
  expect sized(3, 3, 2).tally(society).outcome == :tied
}

test "tellers and the chair don't make up a quorum unless they vote" {
  expect recorded([1, 2, 3, 4], [5], [6, 7]).tally(society).outcome == :void(:no_quorum)
  expect recorded([1, 2, 3, 4], [5, 6], [6, 7]).tally(society).outcome == :carried
  expect recorded([1, 2, 3, 4], [5, 100], [6, 7]).tally(society).outcome == :carried
}

test "a quorate division is still void below the floor" {
  orders = StandingOrders { quorum: 30, floor: 40 }
  expect sized(20, 15, 4).tally(orders).outcome == :carried
  expect sized(20, 14, 4).tally(orders).outcome == :void(:below_floor)
}

test "a void division still reports its votes" {
  expect sized(2, 1, 0).tally(society)
    == Tally { outcome: :void(:below_floor), ayes: 2, noes: 1, participants: 4 }
}

test "a repeated vote is refused, and doesn't make up a quorum" {
  expect recorded([1, 2, 3, 4, 5], [5]).tally(society) fails VotedTwice { member: Member(5) }
}
