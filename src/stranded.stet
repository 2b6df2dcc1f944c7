// A sign-up that reaches a retired record is still a booking of whoever that was merged into.
import ./accounts { Account }
import ./center { Center, OddRecord }
import ./chains
import ./records { Item, VolunteerId }

// Returns the sign-ups on the retired records that were merged into this volunteer.
pub fn signups(server: Center, merges: [Account], id: VolunteerId) -> List<Item> {
  // No record in any chain is passed over, unless the server says that it's gone or active.
  claim if succeeds {
    every spare: VolunteerId {
      if spare != id and chains.is_on_record(merges, spare, id) { is_covered(spare, result) }
    }
  }

  var found = List<Item>()
  spares = chains.merged_into(merges, id).keys().filter(other => other != id)
  for at, spare in spares {
    invariant every done in 0..at { is_covered(spares[done], found) }

    if not server.is_still_retired(spare) { continue }
    found += server.signups(spare) catch OddRecord(odd) {
      fail OddRecord { message: "{odd.message} ({spare} was merged into volunteer {id})" }
    }
  }

  found
}

spec fn is_covered(spare: VolunteerId, found: [Item]) -> Bool {
  Center.is_still_retired(_, spare) returned false
    or any Center.signups(_, owner) returned listed {
      owner == spare and every item in listed { found.has(item) }
    }
}
