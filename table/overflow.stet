// Counts that are kept outside a table. Its calls take about as long wherever the fingerprints lie.
import sorted { SortedMap }
import ../runs { Entry }
import ./listings { lists }
import ./room
import ./shape { Count }

pub type Overflow { map: SortedMap<u64, Count> }
  claim @map.is_valid()

// The counts of this many fingerprints, from the lowest.
pub spec fn Overflow.counts(self, size: Int) -> [Int] {
  opaque

  require 0 <= size <= 1 << 64
  claim result.size == size and every at in 0..size { result[at] == @count(u64(at)) >= 0 }

  range_list(0, size).map(at => @count(u64(at)))
}

pub fn Overflow.new() -> Overflow {
  claim result.is_empty()

  Overflow { map: SortedMap.new() }
}

pub inline fn Overflow.is_empty(self) -> Bool {
  claim if result {
    every fingerprint: u64 { @count(fingerprint) == 0 }
  }

  @map.size == 0
}

// A SortedMap takes up to about twice the 16 bytes of each entry.
pub fn Overflow.bytes(self) -> Int { 32 * @map.size }

pub fn Overflow.count(self, fingerprint: u64) -> Int { @map.get(fingerprint) else 0 }

// The sum has to fit in an Int.
pub fn Overflow.add(edit self, fingerprint: u64, times: Count) {
  claim every other: u64 {
    @count(other) == (old self).count(other) + if other == fingerprint { Int(times) } else { 0 }
  }

  _ = @map.put(fingerprint, @count(fingerprint) + times)
}

// Returns the entries of the fingerprints `first..=last`, in order.
pub fn Overflow.entries(self, first: u64, last: u64) -> List<Entry> {
  claim listings.are_within(result, first, last + 1)
  claim every entry in result { entry.count == @count(entry.fingerprint) }
  claim every at in Int(first)..last + 1 {
    @count(u64(at)) == 0 or any entry in result { entry.fingerprint == at }
  }

  @map.iter()
    .at_least(first)
    .at_most(last)
    .map((fingerprint, count) => Entry { fingerprint, count })
}
