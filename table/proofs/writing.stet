// What a writer has written so far.
part of runs

// The row that a writer's bytes stand for, if the entry before `end` is its last.
spec fn drawn(kinds: [u8], homes: [u8], held: [Slot], end: Int) -> Row {
  Row {
    slots: range_list(0, held.size).map(at => {
      kind = if at + 1 == end { u8(0xc0) } else { kinds.get(at + 1) else 0 }
      Slot { is_remainder: kind >= 0x80, is_marked: (kind & 0x40) != 0, value: held[at].value }
    }),
    homes: homes.map(flag => flag >= 0x80),
  }
}

spec fn are_digits_drawn(
  kinds: [u8],
  old_kinds: [u8],
  held: [Slot],
  old_held: [Slot],
  first: Int,
  digits: [Int],
) -> Bool {
  kinds.size == old_kinds.size
    and held.size == old_held.size
    and (every at in 0..kinds.size {
      kinds[at] == if first < at <= first + digits.size { 0x40 } else { old_kinds[at] }
    })
    and every at in 0..held.size {
      held[at].value
        == if first <= at < first + digits.size {
          digits[at - first]
        } else {
          Int(old_held[at].value)
        }
    }
}

// Whether a row holds just these entries, and its first home is that of the fingerprint `from`.
spec fn is_written(
  row: Row,
  entries: [Entry],
  end: Int,
  last_home: Int,
  from: Int,
  shape: Shape,
) -> Bool {
  row.ends_at(end, last_home)
    and holds_entries(row, entries, from, shape)
    and if entries.last() is some(last) {
      end > 0
        and 0 <= row.remainder_at(end - 1) < rows.per_home(shape)
        and last.fingerprint == from + rows.joined(last_home, row.remainder_at(end - 1), shape)
    } else {
      end == 0
    }
}

spec fn holds_entries(row: Row, entries: [Entry], from: Int, shape: Shape) -> Bool {
  opaque

  row.stores(listings.spread(entries, from, row.slots.size * rows.per_home(shape)), shape)
}

spec fn Census.has_digits(self, entries: [Entry]) -> Bool {
  every shape: Shape {
    entries.size + @digits(shape) == listings.slots_taken(entries, shape)
  }
}

spec fn Written.all(self) -> [Entry] { @entries + @left_over }

// The range of fingerprints whose homes are in a writer's stretch.
spec fn Writer.from(self) -> Int { @first_home * rows.per_home(@shape) }

spec fn Writer.to(self) -> Int { (@first_home + @homes.size) * rows.per_home(@shape) }

spec fn Writer.has_the_stretch_of(self, other: Writer) -> Bool {
  @shape == other.shape and @first_home == other.first_home and @homes.size == other.homes.size
}

spec fn Writer.row(self, groups: [u8]) -> Row {
  drawn(@kinds, @homes, slots.view(groups, @shape.planes()).row.slots, @end)
}

spec fn Writer.is_sound(self, groups: [u8]) -> Bool {
  row = @row(groups)
  @kinds.size == @homes.size + 1
    and @homes.size == row.slots.size
    and @first_home + @homes.size <= 1 << @shape.home_bits
    and is_written(row, @written.entries, @end, @last_home, @from(), @shape)
    and @written.census.entries == @written.entries.size
    and @written.census.has_digits(@written.entries)
}

proof fn Writer.starts_sound(self, groups: [u8]) {
  require @homes.size == slots.view(groups, @shape.planes()).row.slots.size,
    @kinds.size == @homes.size + 1
  require @first_home + @homes.size <= 1 << @shape.home_bits, @end == 0, @last_home == -1
  require @written.entries == [], @written.census == Census {}
  require every kind in @kinds { kind == 0 }, every flag in @homes { flag == 0 }
  claim @is_sound(groups)

  spec row = @row(groups)
  rows.empty_rows_store_zeros(
    row,
    listings.spread([], @from(), row.slots.size * rows.per_home(@shape)),
    @shape,
  )
}

proof fn entry_splits(entries: [Entry], at: Int, first_home: Int, size: Int, shape: Shape) {
  spec from = first_home * rows.per_home(shape)

  require 0 <= at < entries.size,
    first_home >= 0,
    listings.are_within(entries, from, (first_home + size) * rows.per_home(shape))

  spec fingerprint = entries[at].fingerprint
  claim listings.are_within(entries[..at + 1], from, from + size * rows.per_home(shape))
  claim from <= fingerprint and shape.remainder(fingerprint) < rows.per_home(shape)
  claim rows.joined(
    (fingerprint - from) >> shape.remainder_bits,
    shape.remainder(fingerprint),
    shape,
  ) == fingerprint - from

  values_fit(shape)
  prove shape.remainder(fingerprint) == fingerprint % rows.per_home(shape)
  prove (fingerprint - from) >> shape.remainder_bits
    == fingerprint / rows.per_home(shape) - first_home
}

proof fn entry_is_written(
  after: Row,
  before: Row,
  done: [Entry],
  entry: Entry,
  end: Int,
  last_home: Int,
  home: Int,
  remainder: Int,
  from: Int,
  shape: Shape,
) {
  spec size = before.slots.size * rows.per_home(shape)
  spec own = rows.encoded(remainder, entry.count, shape)

  require is_written(before, done, end, last_home, from, shape),
    listings.are_within(done + [entry], from, from + size)
  require 0 <= remainder < rows.per_home(shape),
    entry.fingerprint == from + rows.joined(home, remainder, shape)
  require after.is_after_appending(before, end, last_home, home, own)

  claim is_written(after, done + [entry], max(end, home) + own.size, home, from, shape)

  rows.entry_is_appended(after, before, end, last_home, home, own)
  listings.last_entry_is_spread(done + [entry], from, size)
  rows.one_count_changes(
    before,
    after,
    listings.spread(done, from, size),
    home,
    remainder,
    entry.count,
    shape,
  )
}

// Whether a view has a row's values, and the groups below `end` have its headers too.
spec fn has_headers(view: View, row: Row, end: Int) -> Bool {
  view.row.slots.size
      == row.slots.size
      == row.homes.size
      == view.row.homes.size
      == 16 * view.open_runs.size
    and 0 <= end <= view.open_runs.size
    and (every at in 0..row.slots.size { view.row.slots[at].value == row.slots[at].value })
    and (every at in 0..16 * end {
      view.row.slots[at] == row.slots[at] and view.row.homes[at] == row.homes[at]
    })
    and every group in 0..end { view.open_runs[group] == min(row.open_runs(16 * group), 255) }
}
