// The rules that keep a likely pair from being suggested.
import ./accounts { Account }
import ./archive { Archive }
import ./clashes
import ./marks { Mark }
import ./records { Item, VolunteerId }

// What the folder holds once the volunteers' sign-ups have been read.
pub data Screen {
  accounts: List<Account>,
  marks: List<Mark>,
  // While a merge or an undo is under way, one person's sign-ups may be on the other's record.
  under_way: List<Account>,
}

// Call this after reading the server. `earlier` has the accounts as they were before that.
pub fn read_screen(store: Archive, earlier: [Account]) -> Screen {
  latest = store.accounts()
  all_marks = store.marks()
  under_way = latest.filter(account => was_under_way(account, earlier))
  Screen { accounts: latest, marks: all_marks, under_way }
}

pub fn was_under_way(account: Account, earlier: [Account]) -> Bool {
  account.is_unfinished() or not earlier.any(was => {
    was.number == account.number
      and was.stage == account.stage
      and was.reopenings == account.reopenings
  })
}

// Whether the two may be suggested. Their bookings include the stranded ones.
pub fn Screen.passes(
  self,
  first: VolunteerId,
  second: VolunteerId,
  firsts_bookings: [Item],
  seconds_bookings: [Item],
) -> Bool {
  @merge_under_way(first, second) is none
    and marks.between(@marks, @accounts, first, second).is_empty()
    and clashes.find_clash(firsts_bookings, seconds_bookings) is none
}

pub fn Screen.merge_under_way(self, first: VolunteerId, second: VolunteerId) -> read Account? {
  @under_way.first_where(account => account.involves(first) or account.involves(second))
}
