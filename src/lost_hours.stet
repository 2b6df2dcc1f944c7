// A merge keeps one entry of hours for each shift, which may be less than a record's entries add
// up to.
import ./accounts { Account }
import ./doubles
import ./pairs { Pair }
import ./records { Hours, Item, ShiftId }

// Adds up the entries for a shift that aren't void, counting exact repeats once.
spec fn minutes_for(items: [Item], shift: ShiftId) -> Int {
  claim result >= 0

  item = items.last() else return 0
  rest = items[..items.size - 1]
  is_repeat = any other in rest { not other.is_void and other.content == item.content }
  minutes_for(rest, shift) + match item.content {
    :hours(hours) if hours.shift == shift and not item.is_void and not is_repeat => hours.minutes
    else => 0
  }
}

// No shift has fewer minutes after the merge than either record had. The spare's include those of
// the entries that were `taken` from it earlier.
pub spec fn keeps_all_minutes(pair: Pair, taken: [Item]) -> Bool {
  every shift: ShiftId {
    after = minutes_for(doubles.combine(pair.items, pair.survivor.id), shift)
    after >= minutes_for(pair.items_of(pair.survivor), shift)
      and after >= minutes_for(pair.items_of(pair.spare) + taken, shift)
  }
}

// Returns the entries that a merge took from the spare, for the shifts that it has logged again.
// Each is as it now stands, but without the merge's void.
pub fn taken_earlier(done: Account, pair: Pair) -> List<Item> {
  claim every item in pair.items {
    key = item.key()
    if item.kind() is :hours
        and done.moved.has(key)
        and (not item.is_void or done.voided.has(key)) {
      entry = Item { ..item, is_void: false }
      every late in pair.items_of(pair.spare) {
        if doubles.are_doubles(entry, late) { result.has(entry) }
      }
    }
  }

  late = pair.items_of(pair.spare).filter(item => item.kind() is :hours and not item.is_void)
  late_slots = Set.of(late.filter_map(item => item.slot()))
  pair.items
    .filter(item => done.took(item) and item.slot() is some(slot) and late_slots.has(slot))
    .map(item => Item { ..item, is_void: false })
}

pub data Drop { shift: ShiftId, before: i128, after: i128 }

// Returns the shifts that a merge would leave with fewer minutes than one record had, in order.
pub fn drops(pair: Pair, taken: [Item]) -> List<Drop> {
  claim if result.is_empty() { keeps_all_minutes(pair, taken) }

  survivors = totals(pair.items_of(pair.survivor))
  spares = totals(pair.items_of(pair.spare) + taken)
  kept = totals(doubles.combine(pair.items, pair.survivor.id))
  var found = List<Drop>()
  shifts = survivors.keys() + spares.keys().filter(shift => not survivors.has(shift))
  for at, shift in shifts {
    invariant if found.is_empty() {
      every done in shifts[..at] {
        (kept.get(done) else 0) >= max(survivors.get(done) else 0, spares.get(done) else 0)
      }
    }

    after = kept.get(shift) else 0
    before = max(survivors.get(shift) else 0, spares.get(shift) else 0)
    if after < before { found.push(Drop { shift, before, after }) }
  }

  prove every shift: ShiftId {
    if survivors.has(shift) or spares.has(shift) { shifts.has(shift) }
  }

  prove if found.is_empty() {
    every shift: ShiftId {
      (kept.get(shift) else 0) >= max(survivors.get(shift) else 0, spares.get(shift) else 0)
    }
  }

  found.sorted_by(drop => Int(drop.shift))
}

// API.md sets no limit on an entry's minutes, so their sum may not fit in an Int.
fn totals(items: [Item]) -> Map<ShiftId, i128> {
  claim every shift: ShiftId { (result.get(shift) else 0) == minutes_for(items, shift) }

  var sums = Map<ShiftId, i128>(), seen = Set<Hours>()
  for at, item in items {
    invariant every shift: ShiftId { (sums.get(shift) else 0) == minutes_for(items[..at], shift) }
    invariant every hours: Hours {
      seen.has(hours)
        == any done in items[..at] { not done.is_void and done.content == :hours(hours) }
    }

    :hours(hours) = item.content else continue
    if item.is_void or seen.has(hours) { continue }
    seen.add(hours)
    if hours.shift is some(shift) { sums[shift] = (sums.get(shift) else 0) + hours.minutes }
  }

  sums
}
