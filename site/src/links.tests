// Links and saved games outlive the page that made them. The rules' tests pin many more trays, but
// only these run the JavaScript that players get.
import test_tabs { css, open_tab }
import ./art/paths
import ./player { cuts, is_iced, stamp_count }
import ./rules/grid { Edge }
import ./rules/samples { below, right_of, slab_of }
import ./rules/slab { Topping }

with test_tabs

fn expect_slab_at(address: Str, rows: [Str], seams: [Edge]) {
  (tab, slab) = (open_tab(address), slab_of(rows))
  expect tab.attribute(css("#board .grid"), "d") == paths.lines(slab.inner_edges())
  for (topping, drawing) in [(Topping.chip, "#board .chocolate"), (:cherry, "#board .cherry")] {
    squares = slab.squares().filter(square => slab.toppings.get(square) == topping)
    expect tab.count(css(drawing)) == squares.size
    for square in squares {
      expect tab.count(css("{drawing}[transform='translate({square.x} {square.y})']")) == 1
    }
  }

  drawn = tab.attribute(css(".seams"), "d") else panic("the seams have a path")
  expect drawn.split('M').list().size - 1 == seams.size
  expect seams.all(seam => drawn.contains(paths.lines([seam])))
}

test "an address of each size draws the slab and the seams that it always has" {
  set_time_limit(2m)
  expect_slab_at("/?size=nibble&tray=2", ["*..*", "o..o", ".oo.", ".**."], [below(0, 2)])
  expect_slab_at(
    "/?size=snack&tray=4",
    ["......", "o..oo.", "******", ".oo..o", "......"],
    [below(1, 2)],
  )

  feast = """
        .*.o
    .*.o....
    ....o.*.
    o.*.o..o..
    .*.o..*..*
    ....*..*..
    o.*...o..o
    """
  expect_slab_at("/?size=feast&tray=4", feast.lines(), [below(0, 4), right_of(5, 4)])

  giant = """
           ...
       ...*.o.
      *.o..o.*
      .o.*...*..
      ........o.
     *..*.o..o..
    ..o..o.*..*
    .o........
    ..**..*.o.
      ..o..o.*
      .o.....
      ..*
    """
  expect_slab_at("/?size=giant&tray=2", giant.lines(), [below(10, 5), right_of(9, 5)])
}

test "so does one whose number is too large for a JavaScript number" {
  expect_slab_at("/?size=nibble&tray=9007199254740993", [".o*.", " ..o*", " .*o.", "*o.."], [])
  expect_slab_at(
    "/?size=snack&tray=9223372036854775806",
    ["..*o.", ".o*..", ".o*..", "..*o.", "..*o.", ".o*.."],
    [right_of(2, 3)],
  )
}

// A diary in its first saved form, with Snack no. 3 under way and Nibble no. 1 solved.
const saved_game: [u8] = embed "golden/diary.json"

test "a game that was saved by an earlier page opens as it was left" {
  tab = open_tab("/")
  tab.store(:local, "diary", saved_game.utf8_lossy())
  tab.reload()
  expect tab.is_visible("Snack no. 3") and tab.is_visible("Cookie jar, 1")
  expect cuts(tab) == paths.lines([below(2, 1), right_of(2, 1)])
  for mark in ["1 up: Dough", "1 left, 1 down: Cherry", "2 up: Not here", "3 up: Not here"] {
    expect tab.is_visible(mark)
  }

  expect stamp_count(tab) == 3
  expect is_iced(tab, [(2, 1), (1, 1), (3, 0)])
  expect is_iced(tab, [(5, 1), (5, 0), (4, 2)])
  expect is_iced(tab, [(6, 1), (6, 0), (7, 2)])
  tab.visit("/?size=nibble&tray=1")
  expect tab.is_visible("That's the cutter!")
}

test "a jar that was saved by an earlier page counts toward repeats" {
  tab = open_tab("/?size=nibble&tray=721")
  tab.store(:local, "diary", saved_game.utf8_lossy())
  tab.reload()
  tab.click("Next tray")
  expect tab.is_visible("Nibble no. 723")
}
