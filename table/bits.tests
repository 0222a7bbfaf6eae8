fn check_against_a_scan(word: u32) {
  var seen = 0
  for position in 0..32 {
    expect rank(word, position) == seen
    if is_set(word, position) {
      expect select(word, seen) == position
      seen += 1
    }
  }

  expect seen == word.count_ones()
}

test "rank and select agree with a scan of the bits" (word: u32, thinner: u32) {
  for each in [word, ~word, word & thinner, word | thinner] { check_against_a_scan(each) }
}

test "every byte is selected from, at each place in an empty word and in a full one" {
  for byte in 0..256 {
    for shift in 0..32 by 8 {
      check_against_a_scan(u32(byte) << shift)
      check_against_a_scan(~(u32(byte) << shift))
    }
  }
}
