// Follows chains of merges, to find which record each volunteer is on now.
import ./accounts { Account }
import ./records { VolunteerId }

// Whether `record` is `id`, or was reached from it by a chain of these merges that aren't undone.
pub spec fn is_on_record(merges: [Account], id: VolunteerId, record: VolunteerId) -> Bool {
  oldest = merges.first() else return id == record
  is_on_record(merges[1..], id, record)
    or (oldest.stage is not :undone
      and oldest.spare.id == id
      and is_on_record(merges[1..], oldest.survivor.id, record))
}

// Returns the record's own id, and those of all who have been merged into it.
pub fn merged_into(merges: [Account], record: VolunteerId) -> Set<VolunteerId> {
  claim every id: VolunteerId { result.has(id) == is_on_record(merges, id, record) }

  var found = Set.of([record])
  for at, account in reverse merges {
    invariant every id: VolunteerId { found.has(id) == is_on_record(merges[at..], id, record) }

    if account.stage is not :undone and found.has(account.survivor.id) {
      found.add(account.spare.id)
    }
  }

  found
}

// A merge brings to its survivor whoever was on its spare, and changes nothing else.
pub proof fn one_more_merge(
  merges: [Account],
  next: Account,
  id: VolunteerId,
  record: VolunteerId,
) {
  claim is_on_record(merges + [next], id, record)
    == (is_on_record(merges, id, record)
      or (next.stage is not :undone
        and record == next.survivor.id
        and is_on_record(merges, id, next.spare.id)))

  if merges.first() is some(oldest) {
    one_more_merge(merges[1..], next, id, record)
    one_more_merge(merges[1..], next, oldest.survivor.id, record)
  }
}

// Forgetting any of the merges leaves everyone on the record that they were on, so each mark holds
// apart just the pairs that it did, and a stranded booking is still found.
pub proof fn outlast_forgetting(
  was: [Account],
  now: [Account],
  id: VolunteerId,
  record: VolunteerId,
) {
  require now.size == was.size
  require every at, account in now { account.has_link_of(was[at]) }
  claim is_on_record(now, id, record) == is_on_record(was, id, record)

  if was.first() is some(oldest) {
    outlast_forgetting(was[1..], now[1..], id, record)
    outlast_forgetting(was[1..], now[1..], oldest.survivor.id, record)
  }
}
