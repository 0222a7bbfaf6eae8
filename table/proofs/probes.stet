// What a pair of groups tells about the whole table.
part of runs

// Whether this was seen in the pair that starts at a group.
spec fn Probe.is_of(self, view: View, group: Int, home: Int, remainder: Int) -> Bool {
  spec row = view.row
  spec start = 16 * group
  0 <= group < view.open_runs.size
    and start <= home < start + 16
    and row.homes.size == row.slots.size
    and @kinds.describes(row.slots, start, 32)
    and @has_run == row.homes[home]
    and @runs_before
      == view.open_runs[group]
        + rows.homes_below(row.homes, home)
        - rows.homes_below(row.homes, start)
    and every k in 0..64 {
      has_bit(@lookalikes, k)
        == (home - start <= k < 32
          and row.slots[start + k].is_remainder
          and rows.remainder_of(row.slots[start + k]) == remainder)
    }
}

spec fn Table.has_pair(self, pair: [u8], home: Int) -> Bool {
  spec size = slots.size_of_group(@shape.planes())
  home >= 0
    and (home / 16 + 2) * size <= @groups.size
    and pair == @groups[home / 16 * size..(home / 16 + 2) * size]
}

// Whether a probe is of a sound table, and its count of runs is the true one.
spec fn Probe.is_exact(self, row: Row, home: Int, remainder: Int) -> Bool {
  spec start = home / 16 * 16
  row.is_laid_out()
    and 0 <= home < row.homes.size
    and @kinds.describes(row.slots, start, 32)
    and @has_run == row.homes[home]
    and @runs_before == rows.homes_below(row.homes, home) - rows.ends_below(row.slots, start)
    and every k in 0..64 {
      has_bit(@lookalikes, k)
        == (home - start <= k < 32
          and row.slots[start + k].is_remainder
          and rows.remainder_of(row.slots[start + k]) == remainder)
    }
}

proof fn Table.probe_is_exact(self, seen: Probe, pair: [u8], home: Int, remainder: Int) {
  require @is_laid_out(),
    @has_pair(pair, home),
    seen.is_of(slots.view(pair, @shape.planes()), 0, home % 16, remainder)
  claim home / 16 + 2 <= @view().open_runs.size
    and slots.view(pair, @shape.planes()) == @view().part(home / 16, home / 16 + 2)
  claim if seen.runs_before < 255 {
    seen.is_exact(@row(), home, remainder) and @view().open_runs[home / 16] < 255
  }

  spec start = home / 16 * 16
  slots.view_of_part(@groups, @shape.planes(), home / 16, home / 16 + 2)
  rows.same_homes(@row().homes, start, slots.view(pair, @shape.planes()).row.homes, 0, home % 16)
}

proof fn Probe.lookalikes_by_bits(self) {
  require every k in 0..64 { k < 32 or not has_bit(@lookalikes, k) }

  spec first = @first_lookalike()
  claim (@lookalikes != 0) == has_bit(@lookalikes, first) by bits
  claim every k in 0..64 {
    not has_bit(@lookalikes, k) or (@lookalikes != 0 and k >= first)
  } by bits

  claim every k in 0..64 {
    not has_bit(@lookalikes, k) or k == first or @lookalikes.count_ones() > 1
  } by bits
}

proof fn Probe.span_by_bits(self) {
  require @kinds.marks >> 32 == 0

  spec span = @span()
  claim span.first <= span.last and span.last == @first_lookalike()
  claim span.first == 0 or not has_bit(@kinds.digits(), span.first - 1)
  claim every k in 0..64 {
    k < span.first or k >= span.last or has_bit(@kinds.digits(), k)
  }

  claim if has_bit(@lookalikes, span.last) and not @has_digits() { span.first == span.last }

  highest_bit(~@kinds.digits() & bits.below(span.last))
}

proof fn highest_bit(word: u64) {
  claim word.bit_width() == 0 or has_bit(word, word.bit_width() - 1) by bits
  claim every k in 0..64 { k < word.bit_width() or not has_bit(word, k) } by bits
}

proof fn Probe.found_is_the_entry(self, row: Row, home: Int, remainder: Int) {
  require @is_exact(row, home, remainder), @is_found()

  spec start = home / 16 * 16
  claim row.has_entry(start + @span().first, start + @span().last, home, remainder)
  claim @span().last == @first_lookalike() and (@has_digits() or @span().first == @span().last)

  spec span = @span()
  @lookalikes_by_bits()
  @span_by_bits()
  slots.ends_in_word(@kinds, row.slots, start, 32)
  prove row.is_entry(start + span.last, home, remainder)

  prove every at in start + span.first..start + span.last { rows.is_digit(row.slots[at]) }

  // An entry's digits can't start before its home.
  if span.first == 0 and start > 0 {
    prove every at in start..start + span.last + 1 {
      rows.ends_below(row.slots, at) == rows.ends_below(row.slots, start)
    }

    rows.homes_rise(row.homes, start, home)
  }
}

proof fn Probe.not_found_is_missing(self, row: Row, home: Int, remainder: Int, at: Int) {
  require @is_exact(row, home, remainder), @lookalikes.count_ones() <= 1
  require @runs_before + Int(@has_run) <= @kinds.run_ends().count_ones()
  claim @is_found() or not row.is_entry(at, home, remainder)

  spec start = home / 16 * 16
  if row.is_entry(at, home, remainder) {
    @lookalikes_by_bits()
    slots.ends_in_word(@kinds, row.slots, start, 32)
    rows.runs_follow_their_homes(row, at, home)
    if at >= start + 32 { rows.ends_rise(row.slots, start + 32, at) }
  }
}

proof fn Table.probe_tells_the_count(
  self,
  seen: Probe,
  pair: [u8],
  fingerprint: Int,
  home: Int,
  remainder: Int,
) {
  spec own = slots.view(pair, @shape.planes())

  require @is_sound(),
    @splits(fingerprint, home, remainder),
    @has_pair(pair, home),
    seen.is_of(own, 0, home % 16, remainder)

  spec count = @counts()[fingerprint]
  spec span = seen.span()
  claim if seen.is_found() {
    span.last == seen.first_lookalike()
      and span.first <= span.last < own.row.slots.size
      and @row().has_entry(home / 16 * 16 + span.first, home / 16 * 16 + span.last, home, remainder)
      and (every at in span.first..span.last { own.row.slots[at].value < rows.base(@shape) })
      and count
        == 16 * rows.number(rows.values(own.row.slots, span.first, span.last), @shape)
          + Int(own.row.slots[span.last].value) % 16
          + 1
      and (seen.has_digits() or count == Int(own.row.slots[span.last].value) % 16 + 1)
  }

  claim if not seen.is_found()
      and seen.lookalikes.count_ones() <= 1
      and seen.runs_before + Int(seen.has_run) <= seen.kinds.run_ends().count_ones() {
    count == 0
  }

  spec start = home / 16 * 16
  @entry_is_encoded(fingerprint, home, remainder)
  @probe_is_exact(seen, pair, home, remainder)
  if seen.is_found() {
    seen.found_is_the_entry(@row(), home, remainder)
    @found_means_spelled(fingerprint, home, remainder, start + span.first, start + span.last)
    prove rows.values(own.row.slots, span.first, span.last)
      == rows.values(@row().slots, start + span.first, start + span.last)
    spelled_counts_are_read(own.row.slots, span.first, span.last, count, @shape)
  } else if seen.lookalikes.count_ones() <= 1
      and seen.runs_before + Int(seen.has_run) <= seen.kinds.run_ends().count_ones() {
    prove every at in 0..@row().slots.size { not @row().is_entry(at, home, remainder) } by {
      seen.not_found_is_missing(@row(), home, remainder, at)
    }

    @missing_means_zero(fingerprint, home, remainder)
  }
}
