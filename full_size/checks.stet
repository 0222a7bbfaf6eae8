// Helpers for the programs in this folder.
import ../fragment_counter { Entry, Filter }

pub data Failed { problem: Text }

pub Failed is Shown {
  fn text(self) -> Text { @problem }
}

pub fn check(holds: Bool, problem: Str) {
  if not holds { fail Failed { problem } }
}

// Returns a filter's sizes and entries, which don't depend on how its fragments were added.
pub fn described(pond: Filter) -> ([Int; 4], List<Entry>) {
  ([pond.total, pond.slots(), pond.used_slots(), pond.distinct()], pond.entries().list())
}
