// Nobody can be in two places at once, so two records that are booked that way are two people.
import ./records { Item, Signup }

// Canceled sign-ups aren't bookings.
fn booking(item: Item) -> Signup? {
  if not item.is_void and item.content is :signup(signup) { signup } else { none }
}

// A shift doesn't overlap one that starts just as it ends.
fn is_clash(a: Signup, b: Signup) -> Bool {
  a.start < busy_until(b) and b.start < busy_until(a) and a.place != b.place
}

// A sign-up of no length still has its volunteer be somewhere.
fn busy_until(signup: Signup) -> Moment {
  if signup.end == signup.start { signup.start + 1m } else { signup.end }
}

pub spec fn have_clash(first: [Item], second: [Item]) -> Bool {
  any x in first {
    any y in second {
      booking(x) is some(a) and booking(y) is some(b) and is_clash(a, b)
    }
  }
}

// Returns a booking from each list, if there are two that one person couldn't have kept.
pub fn find_clash(first: [Item], second: [Item]) -> (Signup, Signup)? {
  claim (result is not none) == have_clash(first, second)

  // If it finds none, there's no moment at which the two are booked at different places.
  claim if result is none {
    every x in first {
      every y in second {
        every moment: Moment {
          if place_at(x, moment) is some(here) and place_at(y, moment) is some(there) {
            here == there
          }
        }
      }
    }
  }

  for x in first {
    if x.is_void { continue }
    :signup(a) = x.content else continue
    for y in second {
      if not y.is_void and y.content is :signup(b) and is_clash(a, b) { return (a, b) }
    }
  }

  none
}

// Where the item has its volunteer be at that moment, if anywhere.
spec fn place_at(item: Item, moment: Moment) -> Str? {
  match item.content {
    :signup(signup) if not item.is_void and signup.start <= moment < signup.end => signup.place
    :signup(signup)
      if not item.is_void
        and signup.start == signup.end
        and signup.start <= moment < signup.start + 1m => signup.place
    else => none
  }
}
