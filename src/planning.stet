// Reads what a plan is made from.
import ./accounts { Account }
import ./archive { Archive }
import ./center { Center }
import ./dialog { refuse }
import ./marks
import ./pairs { Pair }
import ./plans { Plan }
import ./records { Record }
import ./requests { Request, is_as_named }
import ./stranded

pub fn read_plan(server: Center, store: Archive, earlier: [Account], request: Request) -> Plan {
  claim if succeeds {
    stranded.signups(_, earlier, result.pair.survivor.id) returned result.survivors_stranded
      and stranded.signups(_, earlier, result.pair.spare.id) returned result.spares_stranded
  }

  claim if succeeds {
    last Archive.marks returned all
      and result.marks.is_empty()
        == not marks.are_held_apart(all, earlier, result.pair.survivor.id, result.pair.spare.id)
  }

  pair = choose_survivor(server, request)
  all_marks = store.marks()
  survivors_stranded = stranded.signups(server, earlier, pair.survivor.id)
  spares_stranded = stranded.signups(server, earlier, pair.spare.id)
  plans.for_new_merge(pair, request.picks, earlier, all_marks, survivors_stranded, spares_stranded)
}

pub fn read_late_plan(
  server: Center,
  store: Archive,
  earlier: [Account],
  done: Account,
  spare: Record,
) -> Plan {
  proved require records.has_only_its_own(spare)

  survivor = server.record(done.survivor.id)
  if survivor.volunteer.is_retired { fail refuse("volunteer {done.survivor.id} is retired") }
  plans.for_late_items(Pair(survivor, spare), done, earlier, store.marks())
}

fn choose_survivor(server: Center, request: Request) -> Pair {
  claim if succeeds and request.is_valid() {
    is_as_named(request, result.survivor.id, result.spare.id)
  }

  first = server.record(request.first)
  second = server.record(request.second)
  if first.volunteer.is_retired { fail refuse("volunteer {request.first} is retired") }
  if second.volunteer.is_retired { fail refuse("volunteer {request.second} is retired") }
  request.pair_of(first, second)
}
