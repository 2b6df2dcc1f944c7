// The `preview` command.
import ./archive { Archive }
import ./center { Center }
import ./merge_order
import ./planning
import ./plans
import ./requests { Request }

pub fn run(server: Center, store: Archive, request: Request) {
  request.check()
  earlier = store.accounts()
  merge_order.check_not_held_up(earlier, [request.first, request.second])
  plans.show(planning.read_plan(server, store, earlier, request).lines())
}
