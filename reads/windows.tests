import random
import xxh

test "each window's hash is its XXH64, at every length" {
  (length, count) = (each(1..32), each(1, 7, 8, 9, 127, most_windows))
  var rng = random.new(length * count), windows = Windows.new()

  // The second time, the working space holds what the first left there.
  for dropped_bits in [0, 30] {
    (bytes, seed) = (rng.bytes(length + count - 1), rng.next())
    var hashes = List<u64>()
    windows.hash(bytes, length, seed, dropped_bits, edit hashes)
    expect hashes
      == List.filled_by(count, at => xxh.xxh64(bytes[at..at + length], seed) >> dropped_bits)
  }
}
