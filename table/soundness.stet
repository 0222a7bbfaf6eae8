// What a table holds, and what it takes for that to be so. None of this is compiled.
part of runs

spec fn Table.view(self) -> View { slots.view(@groups, @shape.planes()) }

spec fn Table.row(self) -> Row { @view().row }

// The count of every fingerprint, in order.
pub spec fn Table.counts(self) -> [Int] { @row().counts(@shape) }

spec fn Table.is_laid_out(self) -> Bool {
  slots.is_whole(@groups, @shape.planes())
    and @row().slots.size >= 1 << @shape.home_bits
    and @row().is_laid_out()
    and @view().knows_open_runs(@view().open_runs.size)
}

// Whether the slots hold these counts, and the table knows their sizes.
spec fn Table.stores(self, counts: [Int]) -> Bool {
  @is_laid_out()
    and @row().stores(counts, @shape)
    and counts.size == 1 << (@shape.home_bits + @shape.remainder_bits)
    and (every count in counts { count >= 0 })
    and @used_slots == room.slots_needed(counts, @shape)
    and @distinct == counts.count(count => count > 0)
}

spec fn Table.holds(self, counts: [Int]) -> Bool { @stores(counts) and room.fits(counts, @shape) }

// Whether the table is laid out as the top of runs.stet says, and its sizes are right.
pub spec fn Table.is_sound(self) -> Bool {
  opaque

  @holds(@counts())
}

// Whether an add counted the fingerprint and returned its count, or else changed nothing because
// that wouldn't fit.
pub spec fn Table.is_after_add(
  self,
  before: Table,
  fingerprint: Int,
  times: Int,
  answer: Count?,
) -> Bool {
  wanted = room.raised(before.counts(), fingerprint, times)
  if not room.fits(wanted, before.shape) { return answer is none and identical(self, before) }
  @is_sound()
    and @shape == before.shape
    and @counts() == wanted
    and answer is some(count)
    and wanted.get(fingerprint) == Int(count)
}
