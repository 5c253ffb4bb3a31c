import ../../share/plans { Entry, Heading }

test "an entry that has gone keeps its place among those that are left" {
  entries = [3, 4, 1].map(id => Entry { id, figure_id: "turn" })
  plan = Plan { dance: :waltz, heading: Heading { title: "Waltz" }, entries }
  expect order_with(plan, [7, 1, 8, 9, 3]) == [7, 3, 4, 1, 8, 9]
}
