// An address names one tray, and outlives the page that made it. The rules' tests pin many more
// trays, but only these run the JavaScript that players get.
import test_tabs { css, open_tab }
import ./art/paths
import ./rules/grid { Edge }
import ./rules/samples { below, right_of, slab_of }
import ./rules/slab { Topping }

with test_tabs

test "the address chooses the tray, and the links move between trays" {
  set_time_limit(2m)
  tab = open_tab("/?size=snack&tray=2")
  expect tab.texts(css("hgroup")) == ["Snack no. 2 6 cookies of 5 squares"]
  expect tab.count(css("#board .chocolate")) == 6 and tab.count(css("#board .cherry")) == 6
  tab.click("Previous tray")
  expect tab.is_visible("Snack no. 1") and not tab.is_visible("Previous tray")
  tab.click("Giant")
  tab.click("Next tray")
  expect tab.texts(css("hgroup")) == ["Giant no. 2 14 cookies of 7 squares"]
  tab.back()
  expect tab.is_visible("Giant no. 1")
}

test "an address that names no tray gets the first one" {
  tab = open_tab(
    each(
      "/",
      "/?size=huge&tray=2",
      "/?size=snack&tray=0",
      "/?size=snack&tray=x",
      "/?size=snack&tray=9223372036854775807",
    )
  )
  expect tab.is_visible("Nibble no. 1")
}

fn expect_slab_at(address: Str, rows: [Str], seams: [Edge]) {
  (tab, slab) = (open_tab(address), slab_of(rows))
  expect tab.attribute(css("#board .grid"), "d") == paths.lines(slab.inner_edges())
  for (topping, drawing) in [(Topping.chip, "#board .chocolate"), (:cherry, "#board .cherry")] {
    squares = slab.squares().filter(square => slab.toppings.get(square) == topping)
    expect tab.count(css(drawing)) == squares.size
    for square in squares {
      expect tab.count(css("{drawing}[transform='translate({square.x} {square.y})']")) == 1
    }
  }

  drawn = tab.attribute(css(".seams"), "d") else panic("the seams have a path")
  expect drawn.split('M').list().size - 1 == seams.size
  expect seams.all(seam => drawn.contains(paths.lines([seam])))
}

test "an address of each size draws the slab and the seams that it always has" {
  set_time_limit(2m)
  expect_slab_at("/?size=nibble&tray=2", ["*..*", "o..o", ".oo.", ".**."], [below(0, 2)])
  expect_slab_at(
    "/?size=snack&tray=4",
    ["......", "o..oo.", "******", ".oo..o", "......"],
    [below(1, 2)],
  )

  feast = """
        .*.o
    .*.o....
    ....o.*.
    o.*.o..o..
    .*.o..*..*
    ....*..*..
    o.*...o..o
    """
  expect_slab_at("/?size=feast&tray=4", feast.lines(), [below(0, 4), right_of(5, 4)])

  giant = """
           ...
       ...*.o.
      *.o..o.*
      .o.*...*..
      ........o.
     *..*.o..o..
    ..o..o.*..*
    .o........
    ..**..*.o.
      ..o..o.*
      .o.....
      ..*
    """
  expect_slab_at("/?size=giant&tray=2", giant.lines(), [below(10, 5), right_of(9, 5)])
}

test "an address whose number is too large for JavaScript draws the slab that it always has" {
  expect_slab_at("/?size=nibble&tray=9007199254740993", [".o*.", " ..o*", " .*o.", "*o.."], [])
  expect_slab_at(
    "/?size=snack&tray=9223372036854775806",
    ["..*o.", ".o*..", ".o*..", "..*o.", "..*o.", ".o*.."],
    [right_of(2, 3)],
  )
}
