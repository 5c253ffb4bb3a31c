// Removing a figure in the builder, with an offer to undo that.
import widgets/toasts
import ../../share/plans { Plan }
import ../../src/drafts

// Each routine's entry ids, with those that were removed here. Otherwise two figures that stood
// side by side could come back swapped.
var orders = Map<Text, List<Int>>()

// This isn't in a view, so that Undo still works once the teacher has left the builder.
pub action remove(id: Text, plan: Plan, entry_id: Int, figure_name: Text) {
  overlap if running

  @orders[id] = order_with(plan, @orders.get(id) else [])
  removed = await Server.drafts.remove_entry(id, entry_id)
  entry = removed else return
  if await toasts.show_with_button("Removed {figure_name}.", "Undo") {
    order = @orders.get(id) else panic("no order is ever dropped")
    position = order.find(entry.id) else panic("no id ever leaves an order")
    await Server.drafts.arrange(id, :restore(entry, order[..position]))
  }
}

// The plan's entry ids in order, with each of the `known` ones that has gone still in its place.
fn order_with(plan: Plan, known: [Int]) -> List<Int> {
  var order = plan.entries.map(it => it.id), position = 0
  for id in known {
    if order.find(id) is some(found) { position = found } else { order.insert(position, id) }
    position += 1
  }

  order
}
