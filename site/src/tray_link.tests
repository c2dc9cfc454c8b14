import json
import test_tabs { BrowserTab, css, open_tab }
import ./player { click_at, cuts }
import ./rules/diary { Diary }
import ./rules/likeness { Likeness, likeness_of }
import ./rules/tray { Serving }

with test_tabs

fn solve(tab: BrowserTab, size: Str, numbers: [Int]) {
  for number in numbers {
    tab.visit("/?size={size}&tray={number}")
    finish(tab)
  }
}

fn finish(tab: BrowserTab) {
  for _ in 0..30 {
    if not tab.is_visible("That's the cutter!") { tab.press("h") }
  }

  expect tab.is_visible("That's the cutter!")
}

// Follows a link, and returns the title of the tray that it gives.
fn follow(tab: BrowserTab, link: Str) -> Text {
  tab.click(link)
  tab.texts(css("hgroup h2")).join("")
}

test "a repeat is passed over in both directions, and isn't put in the jar" {
  tab = open_tab("/")
  solve(tab, "nibble", [4])
  expect follow(tab, "Bake another tray") == "Nibble no. 6" and tab.is_visible("Cookie jar, 1")
  expect follow(tab, "Previous tray") == "Nibble no. 4" and tab.is_visible("That's the cutter!")
  expect follow(tab, "Next tray") == "Nibble no. 6" and tab.is_visible("Cookie jar, 1")
}

test "a solved tray's cutter makes no repeat, and nor does a tray that isn't solved" {
  tab = open_tab("/")
  solve(tab, "nibble", [3])
  expect follow(tab, "Bake another tray") == "Nibble no. 4"
  expect follow(tab, "Next tray") == "Nibble no. 5"
}

test "a size's button passes over solved trays and repeats, after a reload" {
  set_time_limit(2m)
  tab = open_tab("/")
  solve(tab, "nibble", [1, 2, 3, 4])
  tab.click("Snack")
  tab.reload()
  expect follow(tab, "Nibble") == "Nibble no. 6"
  expect follow(tab, "Snack") == "Snack no. 1"
}

test "a tray that has been begun isn't passed over, until it's started over" {
  tab = open_tab("/?size=nibble&tray=5")
  click_at(tab, 0.5, 2.0)
  cut = cuts(tab)
  expect cut == "M0.50 1.50v1" and follow(tab, "Previous tray") == "Nibble no. 4"
  finish(tab)
  expect follow(tab, "Bake another tray") == "Nibble no. 5" and cuts(tab) == cut
  tab.click("Start over")
  tab.click("Previous tray")
  expect follow(tab, "Bake another tray") == "Nibble no. 6"
}

test "repeats of different trays are passed over together" {
  tab = open_tab("/")
  solve(tab, "nibble", [2, 4])
  tab.visit("/?size=nibble&tray=49")
  expect follow(tab, "Next tray") == "Nibble no. 52"
  expect follow(tab, "Previous tray") == "Nibble no. 49"
}

test "a slab with other cookies is no repeat, but a mirror image is" {
  set_time_limit(2m)
  tab = open_tab("/")
  solve(tab, "snack", [6, 8])
  tab.visit("/?size=snack&tray=11")
  expect follow(tab, "Next tray") == "Snack no. 12"
  tab.visit("/?size=snack&tray=42")
  expect follow(tab, "Next tray") == "Snack no. 44"
}

test "a Giant can be a repeat" {
  set_time_limit(2m)
  tab = open_tab("/")
  solve(tab, "giant", [32])
  tab.visit("/?size=giant&tray=80")
  expect follow(tab, "Next tray") == "Giant no. 82"
}

test "with only repeats behind it, a tray has no Previous tray" {
  tab = open_tab("/?size=nibble&tray=2")
  expect tab.is_visible("Previous tray")
  solve(tab, "nibble", [722])
  tab.visit("/?size=nibble&tray=2")
  expect not tab.is_visible("Previous tray") and follow(tab, "Nibble") == "Nibble no. 2"
}

test "a repeat's own address still opens it, and starting a solved tray over leaves it solved" {
  tab = open_tab("/")
  solve(tab, "nibble", [4])
  tab.click("Start over")
  expect follow(tab, "Next tray") == "Nibble no. 6"
  tab.visit("/?size=nibble&tray=5")
  expect tab.is_visible("Nibble no. 5") and tab.is_visible("Your cutter")
}

test "the links follow what another tab solves, begins and takes back" {
  (first, second) = (open_tab("/?size=nibble&tray=6"), open_tab("/"))
  expect first.attribute("Previous tray", "href") == "?size=nibble&tray=5"
  solve(second, "nibble", [4])
  expect first.attribute("Previous tray", "href") == "?size=nibble&tray=4"
  second.visit("/?size=nibble&tray=5")
  second.click("1 up")
  expect first.attribute("Previous tray", "href") == "?size=nibble&tray=5"
  second.click(each("Undo", "1 up: Dough"))
  expect first.attribute("Previous tray", "href") == "?size=nibble&tray=4"
}

test "Bake another tray has the focus once a tray is solved, and is tall enough for a finger" {
  tab = open_tab("/")
  finish(tab)
  expect tab.is_focused("Bake another tray")
    and tab.bounding_box("Bake another tray").height >= 44.0
}

test "How to play says why numbers are skipped" {
  tab = open_tab("/")
  tab.click("How to play")
  expect tab.has_text(
    css("dialog"),
    "sometimes skipped because it's a puzzle that you've already solved",
  )
}

// slow/full_jar.py times the page with a jar like this one.
test "with a hundred different puzzles of each size in the jar, each button finds a new one" {
  set_time_limit(4m)
  var diary = Diary {}
  for serving in Serving.all {
    var puzzles = Set<Likeness>(), tray = Tray { serving, number: 1 }
    while puzzles.size < 100 {
      cookies = tray.cookies()
      puzzle = likeness_of(cookies)
      if not puzzles.has(puzzle) { diary.jar[tray] = cookies.cutter }
      puzzles.add(puzzle)
      tray.number += 1
    }
  }

  tab = open_tab("/")
  tab.store(:local, "diary", json.encode(diary))
  tab.reload()
  expect tab.is_visible("Cookie jar, 400")
  expect Serving.all.map(serving => follow(tab, serving.title))
    == ["Nibble no. 173", "Snack no. 127", "Feast no. 105", "Giant no. 102"]
}
