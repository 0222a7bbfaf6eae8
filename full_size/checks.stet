// Helpers for the programs in this folder.

pub data Failed { problem: Text }

pub Failed is Shown {
  fn text(self) -> Text { @problem }
}

pub fn check(holds: Bool, problem: Str) {
  if not holds { fail Failed { problem } }
}

// The fragments of a length are numbered in alphabetical order, from all As.
pub fn nth_fragment<length>(number: Int) -> [u8; length] {
  var bases = [u8(0); length]
  for at in 0..length { bases[at] = "ACGT"[(number >> (2 * (length - 1 - at))) & 3] }
  bases
}
