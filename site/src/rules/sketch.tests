test "the cherry takes its square with it, even when the cutter is full" {
  var sketch = Sketch()
  sketch.set(Offset(1, 0), :cherry, 2)
  sketch.set(Offset(0, 1), :cherry, 2)
  expect sketch.cutter == Cutter { squares: [Offset(0, 0), Offset(0, 1)], cherry: Offset(0, 1) }
}

test "a mark replaces the one before it" {
  var sketch = Sketch()
  sketch.set(Offset(1, 0), :cherry, 4)
  sketch.set(Offset(1, 0), :gap, 4)
  expect sketch.cutter == Sketch().cutter and sketch.gaps == [Offset(1, 0)]
  sketch.set(Offset(1, 0), none, 4)
  expect sketch == Sketch()
}

test "a mark that no cookie could have is refused" {
  var sketch = Sketch()
  expect sketch.set(Offset(0, 0), none, 2) fails Refusal.chip_stays
  expect sketch.set(Offset(1, 1), :dough, 2) fails Refusal.too_far
  sketch.set(Offset(1, 0), :dough, 2)
  expect sketch.set(Offset(0, 1), :cherry, 2) fails Refusal.full
}
