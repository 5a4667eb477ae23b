// A list fills its own seats before it lends.
import ./account { reports }
import ./bench { Call }
import ./line { Seat }
import ./passed_over { is_shut_out, nobody_gets_back_in }
import ./roll { ListId, Roll }
import ./round { Round, Turn, turn_seats_one }
import ./surplus { Surplus }

part proofs/own_seats

// Nobody has come into another list's seat while a seat of their own list was given up, and is now
// empty or has someone from another list in it.
pub spec fn serves_own_seats_first(roll: Roll, before: [Seat], after: [Seat]) -> Bool {
  every i, lent in after {
    every j, own in after {
      spec are_refilled = before.get(i) != lent and before.get(j) != own
      if are_refilled and list_of_holder(roll, lent) == own.list and lent.list != own.list {
        list_of_holder(roll, own) == own.list
      }
    }
  }
}

spec fn list_of_holder(roll: Roll, seat: Seat) -> ListId? { roll.person(try seat.holder)?.list }

// A list that has lent a substitute in these calls, and hasn't filled all of its own seats.
pub fn hasty_lender(roll: Roll, calls: [Call]) -> ListId? {
  claim (result is none) == every list in roll.lists { not lent_too_soon(roll, calls, list.id) }
  claim if result is some(id) { roll.list(id) is not none and lent_too_soon(roll, calls, id) }

  lost = calls.filter(call => list_called(roll, call) != call.vacancy.list)
  roll.lists.first_where(list => {
    lost.any(call => call.vacancy.list == list.id)
      and lost.any(call => list_called(roll, call) == list.id)
  })?.id
}

fn list_called(roll: Roll, call: Call) -> ListId? { roll.person(try call.called)?.list }
