// How many of a round's open seats each list fills in the plain order. That doesn't depend on which
// seat has its turn first, so it's defined here without any turns. None of this is ever run.
import ../line { Lending }

part lemmas/shares

// This is the roll's ListId with an Int's range spelled out. A proof's Ints have no limit unless
// they're given one, and `every` covers only those that fit.
pub type BoundedListId = Int where Int.min_value() <= it <= Int.max_value()

// Each of these names a list once for every free substitute, open seat or seat that it has. A
// `share` likewise names it once for every open seat that it's going to fill.
pub spec data Tally {
  lending: Lending,
  free: List<BoundedListId>,
  open: List<BoundedListId>,
  held: List<BoundedListId>,
}

// Each list fills its own seats first, and none lends while another has a better claim to.
pub spec fn Tally.owes(self, share: [BoundedListId]) -> Bool {
  opaque

  spec serves_its_own = every list: BoundedListId {
    min(@free.count_of(list), @open.count_of(list)) <= share.count_of(list) <= @free.count_of(list)
      and not (@lends(share, list) and @lending.exhaustion == :leave_empty)
  }

  serves_its_own and share.size <= @open.size and every lender: BoundedListId {
    every other: BoundedListId { not @cuts_in(share, lender, other) }
  }
}

// Unless the rules leave seats empty, it also goes on until the seats or the substitutes run out.
pub spec fn Tally.is_plain_share(self, share: [BoundedListId]) -> Bool {
  opaque

  @owes(share)
    and (@lending.exhaustion == :leave_empty
      or share.size == @open.size
      or every list: BoundedListId { not @has_spare(share, list) })
}

spec fn Tally.lends(self, share: [BoundedListId], list: BoundedListId) -> Bool {
  share.count_of(list) > @open.count_of(list)
}

spec fn Tally.has_spare(self, share: [BoundedListId], list: BoundedListId) -> Bool {
  share.count_of(list) < @free.count_of(list)
}

spec fn Tally.ends_with(self, share: [BoundedListId], list: BoundedListId) -> Int {
  @held.count_of(list) - @open.count_of(list) + share.count_of(list)
}

// Whether `other` has a better claim to one more seat than `lender` has to the last that it lent.
spec fn Tally.cuts_in(
  self,
  share: [BoundedListId],
  lender: BoundedListId,
  other: BoundedListId,
) -> Bool {
  lender != other
    and @lends(share, lender)
    and @has_spare(share, other)
    and @lending.prefers(other, @ends_with(share, other) + 1, lender, @ends_with(share, lender))
}

pub spec fn Tally.plain_share(self) -> [BoundedListId] {
  opaque

  claim @is_plain_share(result)

  own_seats = common(@open, @free)
  prove @owes(own_seats)
  @with_loans(own_seats)
}

// An open seat of the list `own` goes to someone from the list whose turn it is, or to nobody.
pub spec fn Tally.leads_to(self, next: Tally, own: BoundedListId, from: BoundedListId?) -> Bool {
  opaque

  spec is_counted = every list: BoundedListId {
    next.open.count_of(list) == @open.count_of(list) - Int(own == list)
      and next.free.count_of(list) == @free.count_of(list) - Int(from == list)
      and next.held.count_of(list)
        == @held.count_of(list) + Int(from == list) - Int(from is not none and own == list)
  }

  spec is_in_turn = every other: BoundedListId {
    if @free.count_of(other) > 0 and from != own and from != other {
      other != own
        and if from is some(lender) {
          @lending.prefers(lender, @held.count_of(lender) + 1, other, @held.count_of(other) + 1)
        } else {
          @lending.exhaustion == :leave_empty
        }
    }
  }

  next.lending == @lending and next.open.size == @open.size - 1 and is_counted and is_in_turn
}

// What's left of a share once a seat has gone to this list, or to none.
pub spec fn spent(share: [BoundedListId], from: BoundedListId?) -> [BoundedListId] {
  opaque

  claim every list: BoundedListId {
    result.count_of(list) == max(0, share.count_of(list) - Int(from == list))
  }

  claim result.size == share.size - Int(from is some(list) and share.count_of(list) > 0)

  if from is some(list) and share.find(list) is some(at) { share.without(at) } else { share }
}

// Whichever seat has its turn, it's filled out of the plain share, and leaves the rest of that.
pub proof fn any_turn_spends_the_share(
  tally: Tally,
  next: Tally,
  own: BoundedListId,
  from: BoundedListId?,
  share: [BoundedListId],
) {
  require tally.is_plain_share(share), tally.leads_to(next, own, from)
  require from is none or from == own or tally.lending.exhaustion != :leave_empty
  claim if from is some(list) { share.count_of(list) > 0 }
  claim next.is_plain_share(spent(share, from))

  any_turn_leaves_the_rest_owed(tally, next, own, from, share)
}

// Whether this is a loan that the share didn't provide for.
pub spec fn Tally.is_extra(
  self,
  share: [BoundedListId],
  own: BoundedListId,
  from: BoundedListId?,
) -> Bool {
  from is some(list) and list != own and not @lends(share, list) and @has_spare(share, list)
}

// A share that doesn't fill every seat isn't crowded out by the loans that fill the others.
pub proof fn any_turn_leaves_the_rest_owed(
  tally: Tally,
  next: Tally,
  own: BoundedListId,
  from: BoundedListId?,
  share: [BoundedListId],
) {
  require tally.owes(share), tally.leads_to(next, own, from)
  claim if tally.is_extra(share, own, from) {
    next.owes(share) and share.size <= next.open.size
  } else {
    next.owes(spent(share, from))
  }

  if from is none or tally.is_extra(share, own, from) {
    // No list has a loan left in the share, or that would have come first.
    prove every list: BoundedListId { share.count_of(list) <= next.open.count_of(list) }

    fits_within(share, next.open)
  }

  spec rest = if tally.is_extra(share, own, from) { share } else { spent(share, from) }
  prove every lender: BoundedListId {
    every other: BoundedListId { not next.cuts_in(rest, lender, other) }
  }
}

// Each list, as often as it's in both.
pub spec fn common(a: [BoundedListId], b: [BoundedListId]) -> [BoundedListId] {
  opaque

  claim every list: BoundedListId {
    result.count_of(list) == min(a.count_of(list), b.count_of(list))
  }

  claim result.size <= a.size

  last = a.last() else return []
  earlier = common(a[..a.size - 1], b)
  if earlier.count_of(last) < b.count_of(last) { earlier + [last] } else { earlier }
}

// If only some of the substitutes may be called, a list is still owed as much as it has of those.
pub proof fn fewer_are_still_owed(tally: Tally, fewer: Tally, share: [BoundedListId]) {
  require tally.owes(share), fewer == Tally { ..tally, free: fewer.free }
  require every list: BoundedListId { fewer.free.count_of(list) <= tally.free.count_of(list) }
  claim fewer.owes(common(share, fewer.free))

  spec rest = common(share, fewer.free)
  prove every lender: BoundedListId {
    every other: BoundedListId { not fewer.cuts_in(rest, lender, other) }
  }
}
