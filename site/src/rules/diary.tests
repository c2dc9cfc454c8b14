import ./samples { ell }

test "the next tray is the first of its size that isn't in the jar" {
  var diary = Diary {}
  for number in [1, 2, 3, 5] { diary.jar[Tray { serving: :nibble, number }] = ell() }
  diary.jar[Tray { serving: :snack, number: 4 }] = ell()
  (from, expected) = each((1, 4), (4, 4), (5, 6))
  expect diary.next_unsolved(Tray { serving: :nibble, number: from })
    == Tray { serving: :nibble, number: expected }
}
