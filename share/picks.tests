fn shortcut(start: Size, end: Size, saved: Int) -> Shortcut {
  Shortcut { stretch: Stretch { start, end }, saved }
}

test "shortcuts add up unless they overlap" {
  expect most_saved([]) == 0
  expect most_saved([shortcut(0, 2, 1), shortcut(2, 4, 1), shortcut(6, 9, 2)]) == 4
  expect most_saved([shortcut(0, 3, 2), shortcut(2, 4, 1)]) == 2
  expect most_saved([shortcut(0, 3, 1), shortcut(2, 5, 2), shortcut(4, 7, 2), shortcut(7, 9, 1)])
    == 4
}
