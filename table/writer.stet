// Writing entries that are in order into the slots of one stretch of a draft.
part of runs

// Writes one stretch. It keeps a byte for each of the groups' bits until it's finished, since a
// byte can be stored without reading what's there.
type Writer {
  shape: Shape,
  first_home: Size,

  // `kinds[at + 1]` describes slot `at`, so that the first slot has one before it too.
  kinds: List<u8>,
  homes: List<u8>,

  // The slot after the last entry, and that entry's home.
  end: Size = 0,
  last_home: Int = -1,
  written: Written = Written {},
}

// What was written to a stretch, and what wasn't. The census is of the entries that were.
type Written {
  entries: ProofOnly<List<Entry>> = proof_only([]),
  census: Census = Census {},
  left_over: List<Entry> = [],
}

const remainder_flag: u8 = 0x80
const mark_flag: u8 = 0x40

fn Writer.new(shape: Shape, first_home: Size, slots: Size) -> Writer {
  Writer {
    shape,
    first_home,
    kinds: List.filled(slots + 1, u8(0)),
    homes: List.filled(slots, u8(0)),
  }
}

simd fn Writer.write(edit self, edit groups: [u8], entries: [Entry]) {
  spec all = (old @written).all() + entries
  proved require @is_sound(groups), listings.are_within(all, @from(), @to())
  claim @is_sound(groups) and @has_the_stretch_of(old self) and @written.all() == all

  taken = if @written.left_over.is_empty() {
    sparse = entries[..sparse_start(entries, @shape)]
    unrolled(@shape.planes(), planes => @write_while_they_fit(edit groups, planes, sparse))
  } else {
    0
  }

  @written.left_over.extend(entries[taken..])
}

// Returns how many it wrote.
inline fn Writer.write_while_they_fit(
  edit self,
  edit groups: [u8],
  planes: Planes,
  entries: [Entry],
) -> Size {
  spec earlier = old @written.entries
  proved require @is_sound(groups),
    planes == @shape.planes(),
    listings.are_within(earlier + entries, @from(), @to())
  claim @is_sound(groups)
    and @has_the_stretch_of(old self)
    and @written.left_over == old @written.left_over
  claim result <= entries.size and @written.entries == earlier + entries[..result]

  shape = @shape
  first = shape.fingerprint(@first_home, 0)
  size = @homes.size
  spec from = @from()
  proof values_fit(shape)
  prove first == from
  edit kinds = @kinds[..size + 1]
  edit homes = @homes[..]
  var end = @end, last_home = @last_home, taken = entries.size
  for number, entry in entries {
    invariant taken == entries.size and @written.census.entries == earlier.size
    invariant @written.census.has_digits(earlier + entries[..number])
    invariant is_written(
      drawn(kinds, homes, slots.view(groups, planes).row.slots, end),
      earlier + entries[..number],
      end,
      last_home,
      from,
      shape,
    )

    spec done = earlier + entries[..number]
    spec before = drawn(kinds, homes, slots.view(groups, planes).row.slots, end)
    spec own = rows.encoded(shape.remainder(entry.fingerprint), entry.count, shape)
    prove (earlier + entries)[..done.size + 1] == done + [entry]
      and earlier + entries[..number + 1] == done + [entry]
    proof entry_splits(earlier + entries, done.size, @first_home, size, shape)
    home = shape.home(entry.fingerprint - first)
    var at = max(end, home)
    if high_part(entry.count) != 0 {
      at = write_digits(edit groups, edit kinds, edit @written.census, shape, at, entry.count)
    }

    if at >= size {
      taken = number
      break
    }

    // Only now is it known whether the entry before this one ends its run.
    kinds[end] = remainder_flag | (mark_flag * u8(home != last_home))
    homes[home] = 0xff
    slots.set_value(edit groups, planes, at, head(shape.remainder(entry.fingerprint), entry.count))
    spec after = drawn(kinds, homes, slots.view(groups, planes).row.slots, at + 1)
    prove at + 1 == max(end, home) + own.size
    prove after.homes == before.homes.with_item_at(home, true)
    prove after.is_after_appending(before, end, last_home, home, own)
    proof entry_is_written(
      after,
      before,
      done,
      entry,
      end,
      last_home,
      home,
      shape.remainder(entry.fingerprint),
      from,
      shape,
    )
    (end, last_home) = (at + 1, home)
  }

  (@end, @last_home) = (end, last_home)
  @written.census.entries += taken
  @written.entries = proof_only(earlier + entries[..taken])
  taken
}

// Returns the slot after a count's digits, and writes them if that's in the stretch.
inline fn write_digits(
  edit groups: [u8],
  edit kinds: [u8],
  edit census: Census,
  shape: Shape,
  first: Size,
  count: Count,
) -> Size {
  spec digits = rows.digits((count - 1) / 16, shape)
  spec held = slots.view(old groups, shape.planes()).row.slots
  claim result == first + digits.size and census.entries == old census.entries
  claim if result + 1 >= kinds.size {
    groups == old groups and kinds == old kinds and census == old census
  } else {
    census.has_digits_of(old census, count)
      and are_digits_drawn(
        kinds,
        old kinds,
        slots.view(groups, shape.planes()).row.slots,
        held,
        first,
        digits,
      )
  }

  proof rows.number_of_digits((count - 1) / 16, shape)
  last = first + shape.digits(count)
  if last + 1 >= kinds.size { return last }

  var rest = high_part(count)
  census.include_digits(count)
  for at in first..last {
    invariant rows.digits(rest, shape) == digits[at - first..]
    invariant are_digits_drawn(
      kinds,
      old kinds,
      slots.view(groups, shape.planes()).row.slots,
      held,
      first,
      digits[..at - first],
    )

    proof digit_comes_off(rest, shape)
    slots.set_value(edit groups, shape.planes(), at, shape.lowest_digit(rest))
    kinds[at + 1] = mark_flag
    rest >>= shape.width()
  }

  last
}

simd fn Writer.finish(take self, edit groups: [u8]) -> Written {
  spec row = (old self).row(old groups)
  proved require @is_sound(groups)
  claim identical(result, old @written) and slots.view(groups, old @shape.planes()).row == row
  claim slots.view(groups, old @shape.planes()).is_laid_out()

  planes = @shape.planes()
  var kinds = take @kinds, open = 0
  kinds[@end] = remainder_flag | mark_flag
  for group in 0..@homes.size >> 4 {
    invariant open == row.open_runs(16 * group)
      and has_headers(slots.view(groups, planes), row, group)

    own_kinds = kinds[16 * group + 1..16 * group + 17]
    own_homes = @homes[16 * group..16 * group + 16]
    packed = Kinds {
      remainders: masks.bitmask_x16(k => own_kinds[k] >= remainder_flag),
      marks: masks.bitmask_x16(k => (own_kinds[k] & mark_flag) != 0),
    }

    homes = masks.bitmask_x16(k => own_homes[k] >= 0x80)
    proof {
      packed.describes_each(row.slots, 16 * group, 16)
      slots.ends_in_word(packed, row.slots, 16 * group, 16)
      slots.homes_in_word(homes, row.homes, 16 * group, 16)
    }

    slots.set_header(edit groups, planes, group, packed, homes, open)
    open += homes.count_ones() - packed.run_ends().count_ones()
  }

  take @written
}
