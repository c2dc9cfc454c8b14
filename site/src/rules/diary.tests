import ./samples { right_of }

test "a tray is begun only while it has work on it" {
  var diary = Diary {}
  expect not diary.has_begun(first_tray)
  diary.record(first_tray, Work(cuts: [right_of(1, 1)]))
  expect diary.has_begun(first_tray) and not diary.has_begun(Tray { ..first_tray, number: 2 })
  diary.record(first_tray, Work())
  expect not diary.has_begun(first_tray)
}
