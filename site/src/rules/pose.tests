test "the eight orientations send a knight's move to eight different squares" {
  squares = Pose.all_at(Square(5, 5)).map(pose => pose.place(Offset(2, 1)))
  expect Set.of(squares).size == 8
}

// The page draws a cookie from these two columns, so they have to agree with `apply`.
test "an orientation flips and turns as its columns say" (orientation: Orientation) {
  var expected = Offset(if orientation.is_flipped { -2 } else { 2 }, 1)
  for _ in 0..orientation.degrees / 90 { expected = Offset(-expected.y, expected.x) }
  expect orientation.apply(Offset(2, 1)) == expected
}
