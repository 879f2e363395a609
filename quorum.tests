fn members(numbers: [Int]) -> List<Member> { numbers.map(number => Member(number)) }

// Member 100 is in the chair.
fn recorded(ayes: [Int], noes: [Int], tellers: [Int] = []) -> Division {
  Division {
    ayes: members(ayes),
    noes: members(noes),
    tellers: members(tellers),
    chair: Member(100),
  }
}

test "the voters, the tellers and the chair are all participants" {
  expect recorded([1, 2, 3], [4], [5, 6]).count() == Count { ayes: 3, noes: 1, participants: 7 }
  expect recorded([], []).count() == Count { ayes: 0, noes: 0, participants: 1 }
}

test "a member who has several parts in a division is one participant" {
  division = recorded([1, 100], [2], [1, 2, 3, 3, 100])
  expect division.count() == Count { ayes: 2, noes: 1, participants: 4 }
}

test "a member who is recorded as voting twice is named" {
  division = each(recorded([7, 1, 7], [2]), recorded([1], [7, 2, 7]), recorded([1, 7], [7, 2]))
  expect division.count() fails VotedTwice { member: Member(7) }
}

expect "{VotedTwice { member: Member(7) }}" == "member 7 is recorded as voting more than once"
