test "the eight orientations send a knight's move to eight different squares" {
  squares = Pose.all_at(Square(5, 5)).map(pose => pose.place(Offset(2, 1)))
  expect Set.of(squares).size == 8
}

// The page draws a cookie from these two columns, so they have to agree with `apply`.
test "an orientation flips and turns as its columns say" (orientation: Orientation) {
  var expected = Offset(if orientation.is_flipped { -2 } else { 2 }, 1)
  for _ in 0..orientation.degrees / 90 { expected = Offset(-expected.y, expected.x) }
  expect orientation.apply(Offset(2, 1)) == expected
}

test "a pose after a turn puts each square where the turn and then the pose would" {
  (pose, turn) = (Pose.all_at(Square(3, 5))[each(0..8)], Orientation.all[each(0..8)])
  for offset in [Offset(1, 0), Offset(0, 1)] {
    expect pose.after(turn).place(offset) == pose.place(turn.apply(offset))
  }
}
