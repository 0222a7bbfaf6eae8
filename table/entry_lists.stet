// Lists of entries that are in order of fingerprint, apart from any table.
part of runs

pub data Entry { fingerprint: u64, count: Count }

// Merges two lists, and adds up the counts of a fingerprint that's in both. Each sum has to fit in
// an Int.
internal fn merged_entries(take ours: List<Entry>, take theirs: List<Entry>) -> List<Entry> {
  proved require are_in_order(ours), are_in_order(theirs)
  claim listings.is_sum(result, ours, theirs)

  if ours.is_empty() { return theirs }
  if theirs.is_empty() { return ours }

  var sums = List<Entry>(), our_at = 0, their_at = 0
  sums.reserve(ours.size + theirs.size)

  // Which list goes next is a coin toss, so this doesn't branch on it.
  while our_at < ours.size and their_at < theirs.size {
    invariant listings.is_sum(sums, ours[..our_at], theirs[..their_at])
    invariant every sum in sums {
      (our_at == ours.size or sum.fingerprint < ours[our_at].fingerprint)
        and (their_at == theirs.size or sum.fingerprint < theirs[their_at].fingerprint)
    }

    spec before = sums
    (our, their) = (ours[our_at], theirs[their_at])
    takes_ours = Int(our.fingerprint <= their.fingerprint)
    takes_theirs = Int(their.fingerprint <= our.fingerprint)
    sums.push(Entry {
      fingerprint: min(our.fingerprint, their.fingerprint),
      count: (our.count & -takes_ours) + (their.count & -takes_theirs),
    })

    prove sums[..before.size] == before
      and ours[..our_at + 1][..our_at] == ours[..our_at]
      and theirs[..their_at + 1][..their_at] == theirs[..their_at]
    our_at += takes_ours
    their_at += takes_theirs
  }

  proof listings.rest_is_appended(sums, ours, our_at, theirs, their_at)
  sums.extend(ours[our_at..])
  sums.extend(theirs[their_at..])
  sums
}
