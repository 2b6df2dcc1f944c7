// The volunteers and items that tests in this folder share.
import ../fake_center { State }
import ../records { Item, Volunteer }
import ../samples { at_hour, certificate, hours, signup, voided, volunteer }

// Ann has registered twice, as 1 and 2.
pub fn people() -> List<Volunteer> {
  [
    Volunteer { ..volunteer(1, "Ann Lee"), email: "ann@old.example", phone: "555-0101" },
    Volunteer {
      ..volunteer(2, "A. Lee"),
      email: "ann@new.example",
      phone: "555 0101",
      address: "12 Elm St",
    },
    Volunteer { ..volunteer(3, "Bo Park"), email: "bo@example.org" },
  ]
}

// Both of Ann's records have shift 9. The second has her attendance, and more of her minutes.
pub fn history() -> List<Item> {
  [
    signup(10, 1, 1, attended: true),
    hours(10, 1, 1, 120),
    signup(11, 1, 9),
    hours(11, 1, 9, 60),
    certificate(10, 1, "First aid"),
    signup(20, 2, 9, attended: true),
    hours(20, 2, 9, 110),
    voided(signup(21, 2, 14)),
    signup(22, 2, 1),
    certificate(20, 2, "Food safety"),
    signup(30, 3, 9),
    hours(30, 3, 9, 120),
  ]
}

pub fn unmerged() -> State { State { volunteers: people(), items: history() } }

pub fn merged() -> State {
  State {
    volunteers: [
      Volunteer { ..people()[0], email: "ann@new.example", address: "12 Elm St" },
      Volunteer { ..people()[1], is_retired: true },
      people()[2],
    ],
    items: [
      signup(10, 1, 1, attended: true),
      hours(10, 1, 1, 120),
      voided(signup(11, 1, 9)),
      voided(hours(11, 1, 9, 60)),
      certificate(10, 1, "First aid"),
      signup(20, 1, 9, attended: true),
      hours(20, 1, 9, 110),
      voided(signup(21, 1, 14)),
      voided(signup(22, 1, 1)),
      certificate(20, 1, "Food safety"),
      signup(30, 3, 9),
      hours(30, 3, 9, 120),
    ],
  }
}

// Each is Ann Lee, with one email.
pub fn anns(count: Size) -> List<Volunteer> {
  List.filled_by(count, at => Volunteer {
    ..volunteer(at + 1, "Ann Lee"),
    email: "ann@example.org",
  })
}

pub fn two_pairs() -> List<Volunteer> {
  anns(2) + [3, 4].map(id => Volunteer { ..volunteer(id, "Bo Li"), email: "bo@example.org" })
}

pub fn updated_in(month: Int, id: Int, phone: Text?) -> Volunteer {
  Volunteer { ..volunteer(id, "Ann Lee"), updated: at_hour((month - 13) * 730), phone }
}

pub fn registered_thrice() -> List<Volunteer> {
  [
    updated_in(1, 1, "555-010-1111"),
    Volunteer { ..updated_in(2, 2, none), address: "12 Elm St" },
    updated_in(3, 3, "555-010-3333"),
  ]
}

// They were updated in January, March and February.
pub fn three_addresses() -> List<Volunteer> {
  [(1, 1, "12 Elm St"), (3, 2, "x"), (2, 3, "3 Oak Rd")].map(((month, id, address)) => Volunteer {
    ..updated_in(month, id, if id == 1 { "555-010-1111" } else { none }),
    email: "ann@example.org",
    address,
  })
}
