// That every tally has a plain share, which is found by making the best loan again and again.
part of shares

spec fn Tally.with_loans(self, share: [BoundedListId]) -> [BoundedListId] {
  opaque

  require @owes(share)
  decreases @open.size - share.size
  claim @is_plain_share(result)

  unfold @owes(share)
  if @lending.exhaustion == :leave_empty or share.size >= @open.size { return share }
  best = @best_lender(share, @free) else return share
  best_loan_is_owed(self, share, best)
  @with_loans(share + [best])
}

spec fn Tally.lends_sooner(
  self,
  share: [BoundedListId],
  a: BoundedListId,
  b: BoundedListId,
) -> Bool {
  @lending.prefers(a, @ends_with(share, a) + 1, b, @ends_with(share, b) + 1)
}

spec fn Tally.best_lender(self, share: [BoundedListId], among: [BoundedListId]) -> BoundedListId? {
  opaque

  require @owes(share)
  decreases among.size
  claim if result is some(best) { @has_spare(share, best) }
  claim every other in among {
    if @has_spare(share, other) {
      result is some(best) and not @lends_sooner(share, other, best)
    }
  }

  unfold @owes(share)
  prove every list: BoundedListId {
    if @has_spare(share, list) { @ends_with(share, list) >= @held.count_of(list) >= 0 }
  }

  last = try among.last()
  earlier = @best_lender(share, among[..among.size - 1])
  if not @has_spare(share, last) { return earlier }
  prove not @lends_sooner(share, last, last)
  best = earlier else return last
  if not @lends_sooner(share, last, best) { return best }
  prove every other in among[..among.size - 1] {
    if @has_spare(share, other) { not @lends_sooner(share, other, last) }
  } by {
    prefers_in_turn(
      @lending,
      other,
      @ends_with(share, other) + 1,
      last,
      @ends_with(share, last) + 1,
      best,
      @ends_with(share, best) + 1,
    )
  }

  last
}

proof fn best_loan_is_owed(tally: Tally, share: [BoundedListId], best: BoundedListId) {
  require tally.owes(share), tally.has_spare(share, best)
  require tally.lending.exhaustion != :leave_empty, share.size < tally.open.size
  require every other in tally.free {
    not (tally.has_spare(share, other) and tally.lends_sooner(share, other, best))
  }

  claim tally.owes(share + [best])

  spec more = share + [best]

  prove every lender: BoundedListId {
    every other: BoundedListId { not tally.cuts_in(more, lender, other) }
  } by {
    spec lent = tally.ends_with(more, lender)
    prefers_fewer(
      tally.lending,
      other,
      tally.ends_with(more, other) + 1,
      tally.ends_with(share, other) + 1,
      lender,
      lent,
      lent,
    )
  }
}

// A list's claim is no worse for having fewer seats, or for its rival having more.
proof fn prefers_fewer(
  lending: Lending,
  a: BoundedListId,
  n: Int,
  fewer: Int,
  b: BoundedListId,
  m: Int,
  more: Int,
) {
  claim if lending.prefers(a, n, b, m) and fewer <= n and m <= more {
    lending.prefers(a, fewer, b, more)
  }
}

proof fn prefers_in_turn(
  lending: Lending,
  a: BoundedListId,
  n: Int,
  b: BoundedListId,
  m: Int,
  c: BoundedListId,
  k: Int,
) {
  require n > 0, m > 0, k > 0
  claim if lending.prefers(a, n, b, m) and lending.prefers(b, m, c, k) {
    lending.prefers(a, n, c, k)
  }
}

proof fn fits_within(a: [BoundedListId], b: [BoundedListId]) {
  require every list: BoundedListId { a.count_of(list) <= b.count_of(list) }
  decreases a.size
  claim a.size <= b.size

  if a.last() is some(last) { fits_within(spent(a, last), spent(b, last)) }
}
