import ../rules/samples { below, right_of, slab_of }

expect lines([right_of(0, 0), below(2, 1)]) == "M0.50 -0.50v1 M1.50 1.50h1"

test "an outline stays inside both outer and inner corners" {
  path = outline(slab_of(["..", "."]).squares(), 0.1)
  expect path.contains("Q1.40 -0.40 ") and path.contains("Q0.40 0.40 ")
}

test "a hole gets a ring of its own" {
  expect rings_of(Set.of(slab_of(["...", ". .", "..."]).squares())).map(ring => ring.size)
    == [12, 4]
}

expect threads([Square(0, 0), Square(3, 1), Square(1, 0)]) == "M1 0L3 1"
