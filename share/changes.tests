import ./plans { Heading }

fn entries(ids: [Int]) -> List<Entry> { ids.map(id => Entry { id, figure_id: "turn" }) }

fn plan_of(ids: [Int]) -> Plan {
  Plan { dance: :waltz, heading: Heading { title: "Waltz" }, entries: entries(ids) }
}

fn replacing(ids: [Int], added: [Int]) -> Change {
  :replace(ids.map(id => Handover { id, heir: 0 }), entries(added))
}

fn ids_after(change: Change) -> List<Int> {
  change.applied_to(plan_of([1, 2, 3])).entries.map(it => it.id)
}

test "each change puts entries where it says" {
  expect ids_after(:insert(entries([8, 9]), none)) == [1, 2, 3, 8, 9]
  expect ids_after(:insert(entries([8, 9]), 2)) == [1, 8, 9, 2, 3]
  expect ids_after(replacing([2], [8, 9])) == [1, 8, 9, 3]
  expect ids_after(replacing([1, 2], [8, 9])) == [8, 9, 3]
  expect ids_after(replacing([1, 2, 3], [8])) == [8]
  expect ids_after(:move(1, 3)) == [2, 1, 3]
  expect ids_after(:move(3, 1)) == [3, 1, 2]
  expect ids_after(:move(1, none)) == [2, 3, 1]
  expect ids_after(:remove(2)) == [1, 3]
}

test "an entry is restored after the nearest that's left of those that came before it" {
  entry = Entry { id: 9, figure_id: "turn" }
  expect ids_after(:restore(entry, [3, 1, 7])) == [1, 9, 2, 3]
  expect ids_after(:restore(entry, [7])) == [9, 1, 2, 3]
}

test "a change is refused if it depends on an entry that has gone" {
  change: Change = each(:insert(entries([8]), 7), replacing([7], []), :move(7, 1), :move(1, 7))
  expect ids_after(change) fails e and e.message.contains("has just been changed")
}

test "a replacement is refused unless its entries stand together and in order" {
  ids: List<Int> = each([], [2, 1], [1, 3], [3, 4], [1, 1])
  expect ids_after(replacing(ids, [8])) fails e and e.message.contains("has just been changed")
}

test "a replacement is refused if a cue would have nowhere to go" {
  change: Change = each(replacing([2], []), :replace([Handover { id: 2, heir: 1 }], entries([8])))
  expect ids_after(change) fails e and e.message == "Each cue needs a new figure to go to."
}

test "a routine can have 100 figures, and no more" {
  full = Change.insert(entries(List.filled_by(100, i => i)), none).applied_to(plan_of([]))
  expect Change.move(0, none).applied_to(full).entries.size == 100
  expect replacing([0, 1], [100, 101]).applied_to(full).entries.size == 100
  expect Change.insert(entries([100]), none).applied_to(full) fails e
    and e.message == "A routine can have up to 100 figures."
}

test "no changes leave two entries with one id" (changes: List<Change>) {
  var plan = plan_of([0, 1, 2])
  for change in changes {
    plan = change.applied_to(plan) catch _ { continue }
  }

  expect Set.of(plan.entries.map(it => it.id)).size == plan.entries.size
}
