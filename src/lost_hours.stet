// A merge keeps one entry of hours for each shift, which may be less than a record's entries add
// up to.
import ./doubles
import ./pairs { Pair }
import ./records { Item, ShiftId }

// Adds up the entries for a shift that aren't void, counting exact repeats once.
spec fn minutes_for(items: [Item], shift: ShiftId) -> Int {
  claim result >= 0

  item = items.last() else return 0
  rest = items[..items.size - 1]
  is_repeat = any other in rest { not other.is_void and other.content == item.content }
  minutes_for(rest, shift) + match item.content {
    :hours(hours) if hours.shift == shift and not item.is_void and not is_repeat => hours.minutes
    else => 0
  }
}

// No shift has fewer minutes after the merge than either record had.
pub spec fn keeps_all_minutes(pair: Pair) -> Bool {
  every shift: ShiftId {
    after = minutes_for(doubles.combine(pair.items, pair.survivor.id), shift)
    after >= minutes_for(pair.items_of(pair.survivor), shift)
      and after >= minutes_for(pair.items_of(pair.spare), shift)
  }
}
