// A mark is staff's word that two volunteers are different people.
import json { Json }
import ./accounts { Account }
import ./records { VolunteerId }

pub data Mark { lower: VolunteerId, higher: VolunteerId } where Int(lower) < Int(higher)

pub Mark is Json

pub Mark is Shown {
  fn text(self) -> Text { "{@lower} and {@higher}" }
}

pub spec fn Mark.is_on(self, first: VolunteerId, second: VolunteerId) -> Bool {
  (@lower == first and @higher == second) or (@lower == second and @higher == first)
}

// Returns none for the same id twice.
pub fn mark_on(first: VolunteerId, second: VolunteerId) -> Mark? {
  if first == second { return none }
  if Int(first) < Int(second) { return Mark { lower: first, higher: second } }
  Mark { lower: second, higher: first }
}

// Whether `record` is `id`, or was reached from it by a chain of these merges that aren't undone.
pub spec fn is_on_record(merges: [Account], id: VolunteerId, record: VolunteerId) -> Bool {
  oldest = merges.first() else return id == record
  is_on_record(merges[1..], id, record)
    or (oldest.stage is not :undone
      and oldest.spare.id == id
      and is_on_record(merges[1..], oldest.survivor.id, record))
}

// Returns the record's own id, and those of all who have been merged into it.
pub fn merged_into(merges: [Account], record: VolunteerId) -> Set<VolunteerId> {
  claim every id: VolunteerId { result.has(id) == is_on_record(merges, id, record) }

  var found = Set.of([record])
  for at, account in reverse merges {
    invariant every id: VolunteerId { found.has(id) == is_on_record(merges[at..], id, record) }

    if account.stage is not :undone and found.has(account.survivor.id) {
      found.add(account.spare.id)
    }
  }

  found
}

pub spec fn Mark.holds_apart(
  self,
  merges: [Account],
  first: VolunteerId,
  second: VolunteerId,
) -> Bool {
  (is_on_record(merges, @lower, first) and is_on_record(merges, @higher, second))
    or (is_on_record(merges, @lower, second) and is_on_record(merges, @higher, first))
}

pub spec fn are_held_apart(
  all: [Mark],
  merges: [Account],
  first: VolunteerId,
  second: VolunteerId,
) -> Bool {
  any mark in all { mark.holds_apart(merges, first, second) }
}

// Returns the marks that hold these two records apart.
pub fn between(
  all: [Mark],
  merges: [Account],
  first: VolunteerId,
  second: VolunteerId,
) -> List<Mark> {
  claim every mark: Mark {
    result.has(mark) == (all.has(mark) and mark.holds_apart(merges, first, second))
  }

  claim result.is_empty() == not are_held_apart(all, merges, first, second)

  if all.is_empty() { return [] }
  firsts = merged_into(merges, first)
  seconds = merged_into(merges, second)
  all.filter(mark => {
    (firsts.has(mark.lower) and seconds.has(mark.higher))
      or (seconds.has(mark.lower) and firsts.has(mark.higher))
  })
}

// The harm that a mark is there to prevent: if its two aren't on one record, one more merge only
// puts them there if the mark holds that pair apart.
pub proof fn stay_apart(mark: Mark, merges: [Account], next: Account, record: VolunteerId) {
  require every other: VolunteerId {
    not (is_on_record(merges, mark.lower, other) and is_on_record(merges, mark.higher, other))
  }

  require not mark.holds_apart(merges, next.survivor.id, next.spare.id)
  claim not (is_on_record(merges + [next], mark.lower, record)
    and is_on_record(merges + [next], mark.higher, record))

  one_more_merge(merges, next, mark.lower, record)
  one_more_merge(merges, next, mark.higher, record)
}

// A merge brings to its survivor whoever was on its spare, and changes nothing else.
proof fn one_more_merge(merges: [Account], next: Account, id: VolunteerId, record: VolunteerId) {
  claim is_on_record(merges + [next], id, record)
    == (is_on_record(merges, id, record)
      or (next.stage is not :undone
        and record == next.survivor.id
        and is_on_record(merges, id, next.spare.id)))

  if merges.first() is some(oldest) {
    one_more_merge(merges[1..], next, id, record)
    one_more_merge(merges[1..], next, oldest.survivor.id, record)
  }
}

// Forgetting any of the merges leaves everyone on the record that they were on, so each mark holds
// apart just the pairs that it did.
pub proof fn outlast_forgetting(
  was: [Account],
  now: [Account],
  id: VolunteerId,
  record: VolunteerId,
) {
  require now.size == was.size
  require every at, account in now { account.has_link_of(was[at]) }
  claim is_on_record(now, id, record) == is_on_record(was, id, record)

  if was.first() is some(oldest) {
    outlast_forgetting(was[1..], now[1..], id, record)
    outlast_forgetting(was[1..], now[1..], oldest.survivor.id, record)
  }
}
