// A number of people at the table, and whether it's enough.

// A figure that's taken from an agenda's items has their lowest and highest count, and the
// positions of those that had too few. Any other has one count, and no `short_items`.
pub data Figure { lowest: Size, highest: Size, is_met: Bool, short_items: List<Size> = [] }

pub fn Figure.of(count: Size, needed: Size) -> Figure {
  Figure { lowest: count, highest: count, is_met: count >= needed }
}

// `counts` has one number for each item of the agenda.
pub fn Figure.of_items(counts: [Size], needed: Size) -> Figure {
  proved require not counts.is_empty()
  claim result.sums_up(counts, needed)

  short_items = List.filled_by(counts.size, at => Size(at)).filter(at => counts[at] < needed)
  (some(lowest), some(highest)) = (counts.min(), counts.max()) else panic("there's an item")
  Figure { lowest, highest, is_met: lowest >= needed, short_items }
}

pub spec fn Figure.sums_up(self, counts: [Size], needed: Size) -> Bool {
  counts.has(@lowest)
    and counts.has(@highest)
    and (every count in counts { @lowest <= count <= @highest })
    and @is_met == (every count in counts { count >= needed })
    and every at: Size {
      @short_items.has(at) == (at < counts.size and counts[at] < needed)
    }
}
