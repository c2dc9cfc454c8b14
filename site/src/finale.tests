import test_tabs { css, open_tab, wait }
import ./player { click_at, cut_out_c, cut_out_the_rest, store_work }
import ./rules/model
import ./rules/slab { Slab }
import ./rules/tray { Tray }
import ./rules/work { Work }

with test_tabs

test "the solved cookies line up the same way round, and can be put back" {
  tab = open_tab("/")
  cut_out_c(tab)
  cut_out_the_rest(tab)
  upright = css(".moving[style*='rotate(0deg)']")
  expect tab.count(css(".moving")) == 4 and tab.count(upright) == 0
  flipped = css(".moving[style*='scale(-']")
  expect tab.count(flipped) == 3
  wait(3s)
  expect tab.count(upright) == 4 and tab.count(flipped) == 0
  tab.click("Put them back")
  expect tab.count(upright) == 0
  tab.click("Undo")
  expect tab.is_visible("Your cutter")
}

test "a solved tray goes in the jar once, and the links skip it" {
  tab = open_tab("/")
  tab.click("Cookie jar, 0")
  expect tab.has_text(css("dialog"), "Nothing but crumbs")
  tab.click("Close")
  for _ in 0..2 {
    for _ in 0..10 { tab.press("h") }
    expect tab.is_visible("That's the cutter!")
    tab.click("Start over")
  }

  tab.click("Undo")
  tab.click("Bake another tray")
  expect tab.is_visible("Nibble no. 2")
  tab.reload()
  tab.click("Snack")
  tab.click("Nibble")
  expect tab.is_visible("Nibble no. 2")
  tab.click("Cookie jar, 1")
  expect tab.texts(css(".shelf a")) == ["Nibble no. 1"]
  tab.click("Nibble no. 1")
  expect tab.is_visible("That's the cutter!") and tab.count(css("dialog")) == 0
}

test "a tray is neither solved nor in the jar until its last cut, and its seams need none" {
  set_time_limit(2m)
  tray = Tray { serving: each(:nibble, :snack, :feast), number: 4 }
  slab = tray.puzzle().slab
  needed = model.lines_between(model.solutions(slab)[0], slab).filter(edge => slab.can_cut(edge))
  tab = open_tab("/?size={tray.serving.name}&tray=4")
  store_work(tab, tray, Work(cuts: needed[1..]))

  // The jar is filled when a move is saved, so this makes one that solves nothing.
  tab.click("1 up")
  expect tab.is_visible("Cookie jar, 0") and not tab.is_visible("That's the cutter!")
  (a, b) = (needed[0].first, needed[0].second)
  click_at(tab, F64(a.x + b.x) / 2.0, F64(a.y + b.y) / 2.0)
  expect tab.is_visible("Cookie jar, 1") and tab.is_visible("That's the cutter!")
}

test "cookies that all match solve nothing if a seam runs through one" {
  tray = Tray { serving: :nibble, number: 2 }
  slab = tray.puzzle().slab
  rival = model.solutions(Slab { ..slab, seams: [] })
      .first_where(pieces => not model.solutions(slab).has(pieces))
    else panic("the seam is needed")
  tab = open_tab("/?size=nibble&tray=2")
  store_work(tab, tray, Work(cuts: model.lines_between(rival, slab)))
  tab.click("1 up")
  expect tab.is_visible("Cookie jar, 0") and not tab.is_visible("That's the cutter!")
}
