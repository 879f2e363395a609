// Examples of each rule, under a heading for that rule. model.tests has the drawn divisions.
// A function whose name ends in `_line` serves only the table below it.

// --- Helpers ---

// The ayes are numbered from 1, and the noes follow them. Any other part can be given by its label.
fn sitting(
  ayes: Size,
  noes: Size,
  tellers: [Member] = [Member(91), Member(92)],
  chair: Member = Member(100),
  is_quorum_challenged: Bool = false,
  abstainers: [Member] = [],
  roll: List<Member>? = none,
  proxies: [Proxy] = [],
) -> Division {
  Division {
    ayes: numbered(1, ayes),
    noes: numbered(ayes + 1, ayes + noes),
    tellers,
    chair,
    is_quorum_challenged,
    abstainers,
    roll,
    proxies,
  }
}

const society = StandingOrders { quorum: 6, floor: 5 }
const assembly = StandingOrders { quorum: 20, floor: 10 }
const everyone = numbered(1, 100)

fn members(numbers: [Int]) -> List<Member> { numbers.map(number => Member(number)) }

fn numbered(first: Int, last: Int) -> List<Member> {
  List.filled_by(last - first + 1, at => Member(first + at))
}

fn proxy(giver: Int, holder: Int) -> Proxy {
  Proxy { giver: Member(giver), holder: Member(holder) }
}

fn held_by(holder: Int, givers: [Member]) -> List<Proxy> {
  givers.map(giver => Proxy { giver, holder: Member(holder) })
}

fn of_voting(share: Share) -> SpecialMajority { SpecialMajority { share, base: :voting } }

// A test that calls this runs once for each rule.
fn any_rule() -> CastingRule {
  each(:chair_casts(each(Side.all)), :status_quo, :denison(each(Effect.all)), :no_casting_vote)
}

fn line_or_refusal(division: Division, majority: SpecialMajority? = none) -> Text {
  "{division.tally(assembly, :chair_casts(:aye), majority)}" catch e { "{e}" }
}

// --- A simple majority ---

// The other tests look at just the fields that they're about, or at the printed line.
test "a plain tally has no proxies, abstentions, casting vote, mark or requirement" {
  expect sitting(4, 2).tally(society, :no_casting_vote) == Tally {
    outcome: :carried,
    ayes: 4,
    noes: 2,
    ayes_by_proxy: 0,
    noes_by_proxy: 0,
    abstentions: 0,
    participants: 9,
    casting_vote: none,
    is_quorum_presumed: false,
    requirement: none,
  }
}

test "a quorate division goes to the side with more votes" {
  expect sitting(4, 2).tally(society, :no_casting_vote).outcome == :carried
  expect sitting(2, 4).tally(society, :no_casting_vote).outcome == :lost
  expect sitting(3, 3).tally(society, :no_casting_vote).outcome == :tied
}

// --- The quorum and the floor ---

test "tellers and the chair don't make up a quorum unless they vote" {
  expect sitting(4, 1).tally(society, :no_casting_vote).outcome == :void(:no_quorum)
  expect sitting(4, 2, tellers: members([6, 7])).tally(society, :no_casting_vote).outcome
    == :carried
  expect sitting(4, 2, chair: Member(6)).tally(society, :no_casting_vote).outcome == :carried
}

test "a quorate division is still void below the floor" {
  orders = StandingOrders { quorum: 30, floor: 40 }
  tellers = numbered(91, 94)
  expect sitting(20, 15, tellers).tally(orders, :no_casting_vote).outcome == :carried
  expect sitting(20, 14, tellers).tally(orders, :no_casting_vote).outcome == :void(:below_floor)
}

test "a void division still reports its votes" {
  tally = sitting(2, 1, tellers: []).tally(society, :no_casting_vote)
  expect "{tally}" == "Ayes 2, noes 1: void, as voters, tellers and chair are below the floor"
  expect tally.participants == 4 and tally.requirement is none
}

test "the voters, the tellers and the chair are all participants" {
  tally = sitting(3, 1).tally(society, :status_quo)
  expect tally.participants == 7
  expect "{tally}" == "Ayes 3, noes 1: void, as there is no quorum"

  chair_alone = sitting(0, 0, tellers: []).tally(society, :status_quo)
  expect chair_alone.participants == 1
  expect "{chair_alone}" == "Ayes 0, noes 0: void, as voters, tellers and chair are below the floor"
}

test "abstainers make up neither the quorum nor the floor" {
  abstainers = numbered(31, 80)
  expect "{sitting(19, 0, abstainers: abstainers).tally(assembly, :status_quo)}"
    == "Ayes 19, noes 0, abstentions 50: void, as there is no quorum"
  expect sitting(6, 0, abstainers: abstainers).tally_presuming_quorum(assembly, :status_quo).outcome
    == :void(:below_floor)
}

test "proxy votes on either side don't make up a quorum, and a void tally still gives them" {
  proxies = held_by(1, numbered(31, 60)) + held_by(13, numbered(61, 80))
  division = sitting(12, 7, is_quorum_challenged: true, proxies: proxies)
  tally = division.tally(assembly, :chair_casts(:aye))
  expect tally.outcome == :void(:no_quorum)
  expect (tally.ayes, tally.ayes_by_proxy, tally.noes, tally.noes_by_proxy) == (42, 30, 27, 20)
  expect division.tally_presuming_quorum(assembly, :chair_casts(:aye)) == tally
}

test "three voters who hold thirty proxies don't reach the floor" {
  division = sitting(3, 0, proxies: held_by(1, numbered(31, 60)))
  tally = division.tally_presuming_quorum(assembly, :chair_casts(:aye))
  expect tally.outcome == :void(:below_floor) and tally.participants == 6
  expect "{tally}"
    == "Ayes 33 (30 by proxy), noes 0: void, as voters, tellers and chair are below the floor (quorum presumed)"
}

// --- Presuming a quorum ---

test "a presumed quorum accepts fewer votes, and the tally says so" {
  division = sitting(2, 1)
  expect division.tally(society, :status_quo).outcome == :void(:no_quorum)
  tally = division.tally_presuming_quorum(society, :status_quo)
  expect tally.outcome == :carried and tally.is_quorum_presumed
}

test "a presumed quorum stops at the floor" {
  expect sitting(2, 0).tally_presuming_quorum(society, any_rule()).outcome == :carried
  expect sitting(1, 0).tally_presuming_quorum(society, :status_quo).outcome == :void(:below_floor)
}

test "a quorum that's challenged is counted" {
  division = sitting(each(4, 5), 1, is_quorum_challenged: true)
  tally = division.tally_presuming_quorum(society, :status_quo)
  expect tally.outcome == if tally.ayes == 5 { :carried } else { :void(:no_quorum) }
  expect not tally.is_quorum_presumed
}

// --- Ties and the casting vote ---

test "a casting vote for the question carries a tie, and isn't added to the ayes" {
  rule: CastingRule = each(:chair_casts(:aye), :denison(:continues_debate))
  tally = sitting(3, 3).tally(society, rule)
  expect tally.casting_vote == :aye and tally.participants == 9
  expect "{tally}" == "Ayes 3, noes 3: carried on the chair's casting vote"
}

test "a casting vote against the question loses a tie, and isn't added to the noes" {
  rule: CastingRule = each(
    :chair_casts(:no),
    :status_quo,
    :denison(:ends_debate),
    :denison(:amends),
    :denison(:decides_finally),
  )

  tally = sitting(3, 3).tally(society, rule)
  expect tally.casting_vote == :no and tally.participants == 9
  expect "{tally}" == "Ayes 3, noes 3: lost on the chair's casting vote"
}

test "the chair has no casting vote when one side leads, even by one" {
  tally = sitting(4, 3).tally(society, any_rule())
  expect tally.outcome == :carried and tally.casting_vote is none
}

test "a casting vote doesn't make up a quorum" {
  tally = sitting(3, 3).tally(StandingOrders { quorum: 7, floor: 5 }, any_rule())
  expect tally.outcome == :void(:no_quorum) and tally.casting_vote is none
}

test "a division with no votes is a tie if it reaches the floor" {
  division = sitting(0, 0, tellers: numbered(91, 94))
  expect division.tally_presuming_quorum(society, :chair_casts(:aye)).outcome == :carried
  expect division.tally_presuming_quorum(society, :no_casting_vote).outcome == :tied
}

test "a chair who has voted still has the casting vote" {
  tally = sitting(3, 3, tellers: [], chair: Member(3)).tally(society, :chair_casts(:aye))
  expect tally.casting_vote == :aye and tally.participants == 6
  expect "{tally}" == "Ayes 3, noes 3: carried on the chair's casting vote"
}

test "a chair who abstains still counts toward the floor, and has the casting vote" {
  tally = sitting(10, 10, abstainers: [Member(100)]).tally(assembly, :chair_casts(:aye))
  expect tally.participants == 23
  expect "{tally}" == "Ayes 10, noes 10, abstentions 1: carried on the chair's casting vote"
}

test "a chair who votes by proxy keeps the casting vote" {
  division = sitting(10, 11, proxies: [proxy(100, 1)])
  expect division.tally(assembly, :chair_casts(:aye)).casting_vote == :aye
}

test "proxy votes can make a tie, which the chair settles" {
  division = sitting(10, 12, proxies: held_by(1, numbered(31, 33)) + [proxy(34, 11)])
  tally = division.tally(assembly, :chair_casts(:aye))
  expect (tally.ayes, tally.ayes_by_proxy, tally.noes, tally.noes_by_proxy) == (13, 3, 13, 1)
  expect tally.outcome == :carried and tally.casting_vote == :aye
}

test "a casting vote carries none of the chair's proxies" {
  division = sitting(10, 10, proxies: held_by(100, numbered(31, 33)))
  expect division.tally(assembly, :chair_casts(:aye))
    == sitting(10, 10).tally(assembly, :chair_casts(:aye))
}

test "a chair who is alone settles a tie only if nothing more is asked" {
  division = sitting(0, 0, tellers: [])
  orders = StandingOrders { quorum: 0, floor: 0 }
  majority = SpecialMajority { share: :at_least(2, 3), base: :present }
  expect "{division.tally(orders, :chair_casts(:aye))}"
    == "Ayes 0, noes 0: carried on the chair's casting vote"
  expect "{division.tally(orders, :chair_casts(:aye), majority)}"
    == "Ayes 0, noes 0: lost; ayes needed 1 (at least 2/3 of 1 present)"
  expect "{division.tally(StandingOrders { ..orders, quorum: 1 }, :chair_casts(:aye))}"
    == "Ayes 0, noes 0: void, as there is no quorum"
}

test "a chair who voted, and cast a proxy, may still settle the tie the other way" {
  proxies = [proxy(32, 1), proxy(33, 1), proxy(31, 100)]
  division = Division { ..sitting(10, 0), noes: numbered(11, 20) + [Member(100)], proxies }
  tally = division.tally(assembly, :chair_casts(:aye))
  expect "{tally}"
    == "Ayes 12 (2 by proxy), noes 12 (1 by proxy): carried on the chair's casting vote"
  expect tally.participants == 23
}

// --- Nobody is counted twice ---

test "a member who has several parts in a division is one participant" {
  division = sitting(2, 1, tellers: members([1, 3, 4, 4, 2]), chair: Member(2))
  tally = division.tally(society, :status_quo)
  expect tally.participants == 4
  expect "{tally}" == "Ayes 2, noes 1: void, as voters, tellers and chair are below the floor"
}

test "voters who also tell don't lift a division to the floor" {
  division = sitting(2, 1, tellers: members([1, 3]))
  tally = division.tally_presuming_quorum(society, :status_quo)
  expect tally.outcome == :void(:below_floor) and tally.participants == 4
}

test "abstainers are minuted once each, and may include a teller" {
  tally = sitting(40, 20, abstainers: numbered(61, 65) + members([65, 91]))
    .tally(assembly, :chair_casts(:aye))
  expect (tally.abstentions, tally.participants) == (6, 63)
  expect "{tally}" == "Ayes 40, noes 20, abstentions 6: carried"
}

test "a member who is recorded as voting twice is named" {
  (ayes, noes): (List<Int>, List<Int>) = each(([7, 1, 7], [2]), ([1], [7, 2, 7]), ([1, 7], [7, 2]))
  division = Division { ..sitting(0, 0), ayes: members(ayes), noes: members(noes) }
  expect division.tally(society, :status_quo) fails VotedTwice { member: Member(7) }
}

test "a repeated vote is refused, and doesn't make up a quorum" {
  division = Division { ..sitting(5, 0), noes: [Member(5)] }
  expect division.tally(society, :no_casting_vote) fails VotedTwice { member: Member(5) }
}

test "a very large division is tallied, and its last vote is checked" {
  var division = sitting(50_000, 49_999, tellers: numbered(100_000, 100_003), chair: Member(0))
  expect division.tally(society, :status_quo).participants == 100_004
  division.noes.push(Member(1))
  expect division.tally_presuming_quorum(society, :status_quo) fails VotedTwice {
    member: Member(1),
  }
}

test "a proxy that would give its giver a second vote is refused, even if the question would be void" {
  // Member 1 is an aye and member 2 is a no.
  (proxies, number): (List<Proxy>, Int) = each(
    ([proxy(2, 1)], 2),
    ([proxy(1, 2)], 1),
    ([proxy(1, 1)], 1),
    ([proxy(61, 1), proxy(61, 1)], 61),
    ([proxy(61, 1), proxy(61, 2)], 61),
  )

  giver = Member(number)
  division = sitting(1, each(1, 30), proxies: proxies)
  expect division.tally(assembly, :status_quo) fails VotedTwice { member: giver }
  expect division.tally_presuming_quorum(assembly, :status_quo) fails VotedTwice { member: giver }
}

expect "{VotedTwice { member: Member(7) }}" == "member 7 is recorded as voting more than once"

test "a member who both votes and abstains is named, even if the question would be void" {
  division =
    each(sitting(30, 0, abstainers: [Member(5)]), sitting(2, 3, abstainers: members([6, 5])))
  expect division.tally(assembly, :chair_casts(:aye)) fails VotedAndAbstained { member: Member(5) }
  expect division.tally_presuming_quorum(assembly, :chair_casts(:aye)) fails VotedAndAbstained {
    member: Member(5),
  }
}

test "a member who abstains and votes by proxy is named" {
  division = sitting(10, 12, abstainers: [Member(31)], proxies: [proxy(31, each(1, 11))])
  expect division.tally(assembly, :status_quo) fails VotedAndAbstained { member: Member(31) }
  expect division.tally_presuming_quorum(assembly, :status_quo) fails VotedAndAbstained {
    member: Member(31),
  }
}

expect "{VotedAndAbstained { member: Member(5) }}"
  == "member 5 is recorded as both voting and abstaining"

// --- Proxies ---

test "proxy votes are among the ayes, decide the question and add no participants" {
  division = sitting(10, 12, proxies: held_by(1, numbered(31, 33)))
  tally = division.tally(assembly, :chair_casts(:aye))
  expect "{tally}" == "Ayes 13 (3 by proxy), noes 12: carried"
  expect tally.participants == 25
}

// The holders are an abstainer, an absent member, a teller, an aye and a member who voted by proxy.
fn mostly_unused_proxies() -> Division {
  sitting(10, 12, abstainers: [Member(23)], proxies: [
    proxy(31, 23),
    proxy(32, 50),
    proxy(33, 91),
    proxy(34, 1),
    proxy(35, 34),
  ])
}

test "a proxy counts only if its holder voted in person, so it can't be passed on" {
  tally = mostly_unused_proxies().tally(assembly, :chair_casts(:aye))
  expect (tally.ayes, tally.ayes_by_proxy, tally.noes, tally.noes_by_proxy) == (11, 1, 12, 0)
  expect (tally.abstentions, tally.participants) == (1, 25)
  expect tally.outcome == :lost
}

test "a proxy that wasn't used is neither minuted nor present" {
  division = mostly_unused_proxies()
  majority = SpecialMajority { share: :at_least(2, 3), base: :present }
  expect "{division.tally(assembly, :chair_casts(:aye))}"
    == "Ayes 11 (1 by proxy), noes 12, abstentions 1: lost"
  expect "{division.tally(assembly, :chair_casts(:aye), majority)}"
    == "Ayes 11 (1 by proxy), noes 12, abstentions 1: lost; ayes needed 18 (at least 2/3 of 27 present)"
}

test "a proxy whose holder didn't vote changes nothing, whoever gave it" {
  division = sitting(
    10,
    12,
    abstainers: [Member(23)],
    roll: everyone + members([310, 500]),
    proxies: [proxy(31, 1)],
  )

  unused = proxy(each(1, 23, 31, 50, 91, 310), each(23, 31, 50, 91, 100, 500))
  amended = Division { ..division, proxies: division.proxies + [unused] }
  majority = SpecialMajority { share: :at_least(2, 3), base: each(Base.all) }
  expect amended.tally(assembly, :status_quo, majority)
    == division.tally(assembly, :status_quo, majority)
}

test "proxies that absent members hold for each other, or for themselves, add nothing" {
  division = sitting(10, 12, proxies: [proxy(31, 32), proxy(32, 31), proxy(33, 33)])
  expect line_or_refusal(division) == "Ayes 10, noes 12: lost"
}

test "a member may give two proxies if only one is used" {
  division = sitting(10, 12, proxies: [proxy(31, 50), proxy(31, 1)])
  expect line_or_refusal(division) == "Ayes 11 (1 by proxy), noes 12: lost"
}

// --- The roll ---

test "a roll that has everyone changes nothing" {
  division = sitting(40, 20, abstainers: numbered(61, 65))
  enrolled = Division { ..division, roll: everyone + [Member(7)] }
  expect enrolled.tally(assembly, :status_quo) == division.tally(assembly, :status_quo)
}

test "a mistyped vote is named, and the question isn't reported as void" {
  division = Division { ..sitting(0, 0, roll: everyone), ayes: members([11, 12, 1300]) }
  expect division.tally(assembly, :chair_casts(:aye)) fails NotOnRoll { member: Member(1300) }
}

test "the chair has to be on the roll" {
  division = sitting(30, 0, roll: numbered(1, 99))
  expect division.tally(assembly, :chair_casts(:aye)) fails NotOnRoll { member: Member(100) }
}

test "an aye, a no, an abstainer or a teller who isn't on the roll is named in both modes" {
  stranger = Member(each(1, 30, 61, 92))
  roll = everyone.filter(member => member != stranger)
  division = sitting(20, 10, abstainers: [Member(61)], roll: roll)
  expect division.tally(assembly, :status_quo) fails NotOnRoll { member: stranger }
  expect division.tally_presuming_quorum(assembly, :status_quo) fails NotOnRoll { member: stranger }
}

test "an empty roll is still a roll" {
  division = sitting(0, 0, tellers: [], roll: List<Member>())
  expect division.tally(assembly, :status_quo) fails NotOnRoll { member: Member(100) }
}

test "the giver of a proxy vote has to be on the roll" {
  division = sitting(10, 12, roll: everyone, proxies: [proxy(310, each(1, 11))])

  expect division.tally(assembly, :status_quo) fails NotOnRoll { member: Member(310) }
  expect division.tally_presuming_quorum(assembly, :status_quo) fails NotOnRoll {
    member: Member(310),
  }
}

test "the giver of an unused proxy has to be on the roll, and may have voted" {
  expect line_or_refusal(sitting(10, 12, roll: everyone, proxies: [proxy(131, 50)]))
    == "number 131 is not on the roll"
  expect line_or_refusal(sitting(10, 12, roll: everyone, proxies: held_by(50, members([31, 22]))))
    == "Ayes 10, noes 12: lost"
}

fn holder_line(holder: Int) -> Text {
  line_or_refusal(sitting(10, 12, roll: everyone, proxies: held_by(holder, numbered(31, 33))))
}

test holder_line {
  1   => "Ayes 13 (3 by proxy), noes 12: carried"
  101 => "number 101 is not on the roll"
  71  => "Ayes 10, noes 12: lost"
}

test "a mistyped holder is named in both modes, under any majority, and before void" {
  division = each(
    sitting(10, 12, roll: everyone, proxies: held_by(101, numbered(31, 33))),
    sitting(3, 0, roll: everyone, proxies: [proxy(31, 101)]),
  )

  majority: SpecialMajority? =
    each(none, SpecialMajority { share: :at_least(2, 3), base: :present })
  expect division.tally(assembly, :chair_casts(:aye), majority) fails NotOnRoll {
    member: Member(101),
  }

  expect division.tally_presuming_quorum(assembly, :chair_casts(:aye), majority) fails NotOnRoll {
    member: Member(101),
  }
}

test "without a roll, a mistyped holder is taken for an absent member" {
  division = sitting(10, 12, proxies: held_by(101, numbered(31, 33)))
  expect line_or_refusal(division) == "Ayes 10, noes 12: lost"
}

test "any integer can be a number on the roll" {
  division = Division {
    ayes: [Member(Int.max_value())],
    noes: [Member(Int.min_value())],
    tellers: [Member(-1)],
    chair: Member(0),
    roll: members([Int.max_value(), Int.min_value(), -1, 0]),
  }

  expect "{division.tally(StandingOrders { quorum: 2, floor: 4 }, :chair_casts(:aye))}"
    == "Ayes 1, noes 1: carried on the chair's casting vote"
}

expect "{NotOnRoll { member: Member(1300) }}" == "number 1300 is not on the roll"

// --- Special majorities: the share ---

fn ayes_needed(share: Share, base_size: Size) -> Size { share.ayes_needed(base_size) }

test ayes_needed {
  :at_least(2, 3), 60               => 40
  :at_least(2, 3), 61               => 41
  :at_least(2, 3), 0                => 1
  :at_least(1, 1), 30               => 30
  :at_least(6667, 10_000), 3        => 3
  :at_least(9999, 10_000), 1 << 56  => 72_050_388_278_524_144
  :more_than(2, 3), 60              => 41
  :more_than(2, 3), 61              => 41
  :more_than(1, 2), 0               => 1
  :more_than(9999, 10_000), 10_000  => 10_000
  :more_than(5000, 10_000), 1 << 56 => 36_028_797_018_963_969
}

fn special_line(ayes: Size, noes: Size, share: Share) -> Text {
  "{sitting(ayes, noes).tally(assembly, :chair_casts(:aye), of_voting(share))}"
}

test special_line {
  40, 20, :at_least(2, 3)  => "Ayes 40, noes 20: carried; ayes needed 40 (at least 2/3 of 60 voting)"
  39, 21, :at_least(2, 3)  => "Ayes 39, noes 21: lost; ayes needed 40 (at least 2/3 of 60 voting)"
  40, 20, :more_than(2, 3) => "Ayes 40, noes 20: lost; ayes needed 41 (more than 2/3 of 60 voting)"
  30, 0, :at_least(1, 1)   => "Ayes 30, noes 0: carried; ayes needed 30 (at least 1/1 of 30 voting)"
  19, 0, :at_least(2, 3)   => "Ayes 19, noes 0: void, as there is no quorum"
}

test "a special majority is never tied, and has no casting vote under any rule" {
  tally = sitting(15, 15).tally(assembly, any_rule(), of_voting(:more_than(1, 2)))
  expect tally.outcome == :lost and tally.casting_vote is none
  expect "{tally}" == "Ayes 15, noes 15: lost; ayes needed 16 (more than 1/2 of 30 voting)"
}

fn all_abstain_line(floor: Size) -> Text {
  division = sitting(0, 0, abstainers: numbered(1, 30))
  orders = StandingOrders { ..assembly, floor }
  "{division.tally_presuming_quorum(orders, :chair_casts(:aye), of_voting(:at_least(2, 3)))}"
}

test all_abstain_line {
  10 => "Ayes 0, noes 0, abstentions 30: void, as voters, tellers and chair are below the floor (quorum presumed)"
  3  => "Ayes 0, noes 0, abstentions 30: lost; ayes needed 1 (at least 2/3 of 0 voting) (quorum presumed)"
}

test "a void tally still gives its base and the ayes needed" {
  majority = of_voting(:at_least(75, 100))
  division = sitting(6, 2, is_quorum_challenged: true, abstainers: numbered(9, 40))
  tally = division.tally_presuming_quorum(assembly, :chair_casts(:aye), majority)
  expect tally.outcome == :void(:no_quorum)
  expect tally.requirement == Requirement { majority, base_size: 8, ayes_needed: 6 }
  expect "{tally}" == "Ayes 6, noes 2, abstentions 32: void, as there is no quorum"
}

test "a share that isn't allowed is refused, even if the question would be void" {
  share: Share = each(
    :at_least(1, 2),
    :more_than(1, 3),
    :more_than(1, 1),
    :at_least(4, 3),
    :at_least(2, 0),
    :at_least(7000, 10_001),
    :more_than(7000, 10_001),
    :more_than(4999, 9999),
    :at_least(0, 0),
    :at_least(-2, -3),
    :at_least(Int.max_value(), 3),
    :more_than(Int.min_value(), 3),
    :at_least(Int.max_value(), Int.max_value()),
  )

  division = sitting(each(30, 1), 0)
  majority = of_voting(share)
  expect division.tally(assembly, :chair_casts(:aye), majority) fails ShareNotAllowed {
    share: share,
  }

  expect division.tally_presuming_quorum(
    assembly,
    :chair_casts(:aye),
    majority,
  ) fails ShareNotAllowed { share: share }
}

expect "{ShareNotAllowed { share: :at_least(1, 2) }}"
  == "at least 1/2 is not an allowed share for a special majority"

// --- Special majorities: the base ---

test "those present include the abstainers, the tellers and the chair, each once" {
  division = sitting(40, 20, abstainers: numbered(61, 65) + members([65, 91]))
  majority = SpecialMajority { share: :at_least(2, 3), base: :present }
  tally = division.tally(assembly, :chair_casts(:aye), majority)
  expect tally.participants == 63
  expect "{tally}"
    == "Ayes 40, noes 20, abstentions 6: lost; ayes needed 46 (at least 2/3 of 68 present)"
}

fn all_members_line(ayes: Size, noes: Size) -> Text {
  division = sitting(ayes, noes, roll: everyone + [Member(7)])
  majority = SpecialMajority { share: :more_than(1, 2), base: :all_members }
  "{division.tally(assembly, :chair_casts(:aye), majority)}"
}

test all_members_line {
  50, 3 => "Ayes 50, noes 3: lost; ayes needed 51 (more than 1/2 of 100 on the roll)"
  51, 0 => "Ayes 51, noes 0: carried; ayes needed 51 (more than 1/2 of 100 on the roll)"
}

test "a majority of all members is refused without a roll, even if the question would be void" {
  division = sitting(each(30, 1), 0)
  majority = SpecialMajority { share: :more_than(1, 2), base: :all_members }
  expect division.tally(assembly, :chair_casts(:aye), majority) fails NoRoll {}
  expect division.tally_presuming_quorum(assembly, :chair_casts(:aye), majority) fails NoRoll {}
}

expect "{NoRoll {}}" == "a majority of all members needs a roll, and none was given"

fn base_size(division: Division, base: Base) -> Size? {
  majority = SpecialMajority { share: :at_least(2, 3), base }
  division.tally(assembly, :status_quo, majority).requirement?.base_size
}

test "a proxy vote adds one to those voting and those present, and nothing to the roll" {
  division = sitting(15, 10, roll: everyone, proxies: [proxy(31, 1), proxy(32, 16)])

  expect base_size(division, :voting) == 27
  expect base_size(division, :present) == 30
  expect base_size(division, :all_members) == 100
}

test "a teller or the chair who votes by proxy is present once, and makes up no quorum" {
  division = sitting(10, 9, proxies: [proxy(91, 1), proxy(100, 11)])
  expect base_size(division, :voting) == 21
  expect base_size(division, :present) == 22
  tally = division.tally(assembly, :status_quo)
  expect (tally.ayes, tally.noes, tally.participants) == (11, 10, 22)
  expect tally.outcome == :void(:no_quorum)
}

fn special_proxy_line(share: Share, base: Base) -> Text {
  division = sitting(15, 10, roll: everyone, proxies: held_by(2, numbered(31, 35)))

  "{division.tally(assembly, :chair_casts(:aye), SpecialMajority { share, base })}"
}

test special_proxy_line {
  :at_least(2, 3), :voting       => "Ayes 20 (5 by proxy), noes 10: carried; ayes needed 20 (at least 2/3 of 30 voting)"
  :at_least(2, 3), :present      => "Ayes 20 (5 by proxy), noes 10: lost; ayes needed 22 (at least 2/3 of 33 present)"
  :more_than(1, 2), :all_members => "Ayes 20 (5 by proxy), noes 10: lost; ayes needed 51 (more than 1/2 of 100 on the roll)"
}

// --- Which refusal comes first ---
// README.md doesn't promise this order, but a clerk would notice if it changed.

test "a second vote comes first, then an abstaining voter, then a stranger, then the share" {
  var division = sitting(10, 12, abstainers: [Member(6)], roll: everyone)
  majority = of_voting(:at_least(1, 2))

  division.ayes = numbered(1, 10) + members([5, 500])
  expect line_or_refusal(division, majority) == "member 5 is recorded as voting more than once"

  division.ayes = numbered(1, 10) + members([500])
  expect line_or_refusal(division, majority) == "member 6 is recorded as both voting and abstaining"

  division.abstainers = []
  expect line_or_refusal(division, majority) == "number 500 is not on the roll"

  division.ayes = numbered(1, 10)
  expect line_or_refusal(division, majority)
    == "at least 1/2 is not an allowed share for a special majority"
}

test "a share that isn't allowed comes before a missing roll" {
  majority = SpecialMajority { share: :at_least(1, 2), base: :all_members }
  expect line_or_refusal(sitting(10, 12), majority)
    == "at least 1/2 is not an allowed share for a special majority"
}

// --- The printed line ---

test "a tally reads as a line for the minutes" {
  expect "{sitting(4, 2).tally(society, :status_quo)}" == "Ayes 4, noes 2: carried"
  expect "{sitting(2, 4).tally(society, :status_quo)}" == "Ayes 2, noes 4: lost"
  expect "{sitting(3, 3).tally(society, :no_casting_vote)}" == "Ayes 3, noes 3: tied"
  expect "{sitting(2, 1).tally(society, :status_quo)}"
    == "Ayes 2, noes 1: void, as there is no quorum"
  expect "{sitting(1, 0).tally(society, :status_quo)}"
    == "Ayes 1, noes 0: void, as voters, tellers and chair are below the floor"
}

test "a tie under a counted quorum is minuted with its casting vote" {
  division = sitting(3, 3)
  expect "{division.tally(society, :chair_casts(:aye))}"
    == "Ayes 3, noes 3: carried on the chair's casting vote"
  expect "{division.tally(society, :chair_casts(:no))}"
    == "Ayes 3, noes 3: lost on the chair's casting vote"
}

test "the minutes record a casting vote and a presumed quorum" {
  expect "{sitting(1, 1).tally_presuming_quorum(society, :status_quo)}"
    == "Ayes 1, noes 1: lost on the chair's casting vote (quorum presumed)"
}

fn presumed_line(ayes: Size, noes: Size, rule: CastingRule) -> Text {
  "{sitting(ayes, noes).tally_presuming_quorum(society, rule)}"
}

test presumed_line {
  2, 1, :status_quo        => "Ayes 2, noes 1: carried (quorum presumed)"
  1, 2, :chair_casts(:aye) => "Ayes 1, noes 2: lost (quorum presumed)"
  1, 1, :no_casting_vote   => "Ayes 1, noes 1: tied (quorum presumed)"
  1, 1, :chair_casts(:aye) => "Ayes 1, noes 1: carried on the chair's casting vote (quorum presumed)"
  0, 0, :chair_casts(:aye) => "Ayes 0, noes 0: void, as voters, tellers and chair are below the floor (quorum presumed)"
  1200, 34, :status_quo    => "Ayes 1200, noes 34: carried (quorum presumed)"
}

test "a share is printed as given, and a presumed quorum is marked last" {
  majority = of_voting(:at_least(75, 100))
  expect "{sitting(6, 2).tally_presuming_quorum(assembly, :chair_casts(:aye), majority)}"
    == "Ayes 6, noes 2: carried; ayes needed 6 (at least 75/100 of 8 voting) (quorum presumed)"
}

// Member 1 holds the proxies for the ayes, and member 11 holds those for the noes.
fn proxy_line(ayes_by_proxy: Size, noes_by_proxy: Size) -> Text {
  for_ayes = held_by(1, numbered(31, 30 + ayes_by_proxy))
  for_noes = held_by(11, numbered(34, 33 + noes_by_proxy))
  division = sitting(10, 12, proxies: for_ayes + for_noes)
  "{division.tally(assembly, :chair_casts(:aye))}"
}

test proxy_line {
  3, 0 => "Ayes 13 (3 by proxy), noes 12: carried"
  3, 1 => "Ayes 13 (3 by proxy), noes 13 (1 by proxy): carried on the chair's casting vote"
  0, 1 => "Ayes 10, noes 13 (1 by proxy): lost"
  0, 0 => "Ayes 10, noes 12: lost"
}

test "proxy votes are minuted whether the quorum is missed or presumed" {
  division = sitting(12, 7, proxies: held_by(1, numbered(31, 60)))
  expect "{division.tally(assembly, :chair_casts(:aye))}"
    == "Ayes 42 (30 by proxy), noes 7: void, as there is no quorum"
  expect "{division.tally_presuming_quorum(assembly, :chair_casts(:aye))}"
    == "Ayes 42 (30 by proxy), noes 7: carried (quorum presumed)"
}

test "one line can have proxies, abstentions, a special majority and a presumed quorum" {
  proxies = [proxy(31, 1), proxy(32, 1), proxy(33, 7)]
  division = sitting(6, 2, abstainers: members([9, 91]), roll: everyone, proxies: proxies)
  majority = SpecialMajority { share: :more_than(1, 2), base: :present }
  tally = division.tally_presuming_quorum(assembly, :chair_casts(:aye), majority)
  expect "{tally}"
    == "Ayes 8 (2 by proxy), noes 3 (1 by proxy), abstentions 2: carried; ayes needed 8 (more than 1/2 of 15 present) (quorum presumed)"
  expect tally.participants == 11
}
