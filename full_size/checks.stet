// Helpers for the programs in this folder.

pub data Failed { problem: Text }

pub Failed is Shown {
  fn text(self) -> Text { @problem }
}

pub fn check(holds: Bool, problem: Str) {
  if not holds { fail Failed { problem } }
}
