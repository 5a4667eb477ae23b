// A list fills its own seats before it lends.
import ../bench { Call, list_called }
import ../line { Seat }
import ../roll { ListId, Roll }
import ../surplus { Surplus }
import ../turns { Turn }
import ./account { reports }
import ./passed_over { is_shut_out, nobody_gets_back_in }
import ./round { Round, turn_seats_one }

part lemmas/own_seats

// Nobody has come into another list's seat while a seat of their own list was given up, and is now
// empty or has someone from another list in it.
pub spec fn serves_own_seats_first(roll: Roll, before: [Seat], after: [Seat]) -> Bool {
  every i, lent in after {
    every j, own in after {
      spec are_refilled = before.get(i) != lent and before.get(j) != own
      if are_refilled and list_of_holder(roll, lent) == own.list and lent.list != own.list {
        list_of_holder(roll, own) == own.list
      }
    }
  }
}

spec fn list_of_holder(roll: Roll, seat: Seat) -> ListId? { roll.person(try seat.holder)?.list }
