// A thinly attended meeting of a society whose standing orders presume a quorum.
import quorum { Division, Member, StandingOrders }

fn main() {
  orders = StandingOrders { quorum: 6, floor: 5 }
  var division = Division {
    ayes: [Member(11), Member(12)],
    noes: [Member(13), Member(14)],
    tellers: [Member(11), Member(15)],
    chair: Member(1),
  }

  Console.print("{division.tally(orders, :status_quo)}")
  Console.print("{division.tally_presuming_quorum(orders, :chair_casts(:aye))}")

  division.ayes = [Member(11)]
  division.noes = []
  Console.print("{division.tally_presuming_quorum(orders, :status_quo)}")
}
