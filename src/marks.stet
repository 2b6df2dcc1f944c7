// A mark is staff's word that two volunteers are different people.
import json { Json }
import ./accounts { Account }
import ./chains { is_on_record }
import ./records { VolunteerId }

pub data Mark { lower: VolunteerId, higher: VolunteerId } where Int(lower) < Int(higher)

pub Mark is Json

pub Mark is Shown {
  fn text(self) -> Text { "{@lower} and {@higher}" }
}

pub spec fn Mark.is_on(self, first: VolunteerId, second: VolunteerId) -> Bool {
  (@lower == first and @higher == second) or (@lower == second and @higher == first)
}

// Returns none for the same id twice.
pub fn mark_on(first: VolunteerId, second: VolunteerId) -> Mark? {
  if first == second { return none }
  (lower, higher) = records.lower_first(first, second)
  Mark { lower, higher }
}

pub spec fn Mark.holds_apart(
  self,
  merges: [Account],
  first: VolunteerId,
  second: VolunteerId,
) -> Bool {
  (is_on_record(merges, @lower, first) and is_on_record(merges, @higher, second))
    or (is_on_record(merges, @lower, second) and is_on_record(merges, @higher, first))
}

pub spec fn are_held_apart(
  all: [Mark],
  merges: [Account],
  first: VolunteerId,
  second: VolunteerId,
) -> Bool {
  any mark in all { mark.holds_apart(merges, first, second) }
}

// Returns the marks that hold these two records apart.
pub fn between(
  all: [Mark],
  merges: [Account],
  first: VolunteerId,
  second: VolunteerId,
) -> List<Mark> {
  claim every mark: Mark {
    result.has(mark) == (all.has(mark) and mark.holds_apart(merges, first, second))
  }

  claim result.is_empty() == not are_held_apart(all, merges, first, second)

  if all.is_empty() { return [] }
  firsts = chains.merged_into(merges, first)
  seconds = chains.merged_into(merges, second)
  all.filter(mark => {
    (firsts.has(mark.lower) and seconds.has(mark.higher))
      or (seconds.has(mark.lower) and firsts.has(mark.higher))
  })
}

// The harm that a mark is there to prevent: if its two aren't on one record, one more merge only
// puts them there if the mark holds that pair apart.
pub proof fn stay_apart(mark: Mark, merges: [Account], next: Account, record: VolunteerId) {
  require every other: VolunteerId {
    not (is_on_record(merges, mark.lower, other) and is_on_record(merges, mark.higher, other))
  }

  require not mark.holds_apart(merges, next.survivor.id, next.spare.id)
  claim not (is_on_record(merges + [next], mark.lower, record)
    and is_on_record(merges + [next], mark.higher, record))

  chains.one_more_merge(merges, next, mark.lower, record)
  chains.one_more_merge(merges, next, mark.higher, record)
}
