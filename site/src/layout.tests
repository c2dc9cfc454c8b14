// The three layouts. In each, the whole slab and the message line stay in sight, whichever control
// is used.
import test_tabs { BoundingBox, BrowserTab, css, open_blank_tab, open_tab, role, wait }
import ./player {
  click_at, drag_along, mark_cutter, red_stamp_first, stamp_nibble_5_wrongly, stamp_stems, status,
  tally, whole_but_undecided,
}

with test_tabs

// Each has its width first. The short ones are what's left between a browser's bars, or
// on a split screen.
const upright = [(390, 800), (390, 664), (430, 932), (360, 640), (340, 700), (320, 520), (390, 380)]
const sideways = [(844, 390), (932, 430), (800, 300), (667, 375), (568, 320), (480, 220)]
const large = [(1280, 551), (900, 641), (834, 1100)]

data Screen { tab: BrowserTab, width: Int, height: Int }

fn open_screen(address: Str, width: Int, height: Int, has_touch: Bool = false) -> Screen {
  tab = open_blank_tab()
  if has_touch { tab.add_touch_screen() }
  tab.visit(address)
  tab.resize(width, height)
  Screen { tab, width, height }
}

fn Screen.shows(self, box: BoundingBox) -> Bool {
  0.0 <= box.x <= F64(@width) - box.width and 0.0 <= box.y <= F64(@height) - box.height
}

fn Screen.expect_slab_in_sight(self) {
  (tray, line) = (@tab.bounding_box(css(".tray")), @tab.bounding_box(css(".status-line")))
  expect @shows(tray) and @shows(line)
  expect tray.y + tray.height <= line.y

  // A message that's too long would fill the line, up to its border, and scroll inside it. That's
  // allowed only in the smallest windows.
  if @width < 568 and @height < 320 { return }
  expect @tab.bounding_box(css(".status-line p")).height < line.height - 2.0
}

// A click scrolls to its control, and fails if that's covered.
fn Screen.play(self, control: Str) {
  @tab.click(control)
  @expect_slab_in_sight()
}

// The drawing of Giant no. 3 is 13 squares each way, with its margin.
fn Screen.giant_square_width(self) -> F64 {
  expect @tab.attribute(css("#board"), "viewBox") == "-1 -1 13 13"
  board = @tab.bounding_box(css("#board"))
  min(board.width, board.height) / 13.0
}

test "upright, Stamp others solves the slab in plain sight" {
  screen = open_screen("/", 390, 800)
  drag_along(screen.tab, [(2.0, 0.0), (1.0, 0.0), (1.0, 1.0), (1.0, 0.0), (2.0, 0.0), (3.0, 0.0)])
  screen.play("Stamp others")
  expect status(screen.tab) == "Every cookie matches, toppings and all."
}

test "upright, a Giant stays in sight of the panel, with squares at least 24 pixels wide" {
  set_time_limit(2m)
  (width, height) = each((390, 800), (360, 640))
  screen = open_screen("/?size=giant&tray=3", width, height)
  click_at(screen.tab, 5.0, 5.0)
  for control in ["1 up", "Not here", "Flipped and turned left", "Copy borders"] {
    screen.play(control)
  }

  expect screen.giant_square_width() >= 24.0
}

test "on a laptop or a tablet, a Giant and its message are on the screen together" {
  set_time_limit(2m)
  (width, height, least) =
    each((1280, 551, 24.0), (1024, 600, 24.0), (960, 540, 24.0), (1280, 800, 43.0))
  screen = open_screen("/?size=giant&tray=3", width, height, has_touch: each(false, true))
  for control in ["Hint", "Stamp others"] {
    screen.play(control)
    expect screen.giant_square_width() >= least
  }
}

test "on an upright tablet, all of the first message can be read" {
  screen = open_screen("/", 834, 1100)
  expect status(screen.tab)
    == "Drag from a chip over the squares that must be in its cookie, or drag along the lines to cut."
  screen.expect_slab_in_sight()
}

test "sideways, a hint's rings and its text are on the screen together" {
  screen = open_screen("/?size=giant&tray=3", 844, 390)
  screen.play("Hint")
  expect screen.tab.bounding_boxes(css(".spotlight")).all(ring => screen.shows(ring))
  screen.play("Stamp others")
}

test "sideways and zoomed in, the slab is on the left, and large enough to play" {
  (width, height, least) = each((534, 265, 11.0), (480, 220, 8.0))
  screen = open_screen("/?size=giant&tray=3", width, height, has_touch: true)
  for control in ["Hint", "Not here", "Stamp others"] {
    screen.play(control)
    (tray, panel) = (screen.tab.bounding_box(css(".tray")), screen.tab.bounding_box(css(".panel")))
    expect tray.x + tray.width <= panel.x
    expect screen.giant_square_width() >= least
    expect not screen.tab.overflows_horizontally(css("html, .panel, .servings"))
  }
}

// A touch screen makes the buttons and their words larger.
fn on_each_screen(address: Str, has_touch: Bool, check: fn(Screen)) {
  tab = open_blank_tab()
  if has_touch { tab.add_touch_screen() }
  tab.visit(address)
  for (width, height) in upright[..] + sideways + large {
    tab.resize(width, height)
    check(Screen { tab, width, height })
  }
}

test "no scrolling takes the slab out of sight or covers it, and none goes sideways" {
  set_time_limit(4m)
  (address, has_touch) =
    each(("/", true), ("/?size=giant&tray=3", true), ("/?size=giant&tray=12", false))
  on_each_screen(address, has_touch, screen => {
    for distance in [-2000.0, 200.0, 2000.0] {
      screen.tab.scroll_by(css(".tray"), 0.0, distance)
      screen.expect_slab_in_sight()

      // Hovering fails if something else is in the way.
      for part in [".tray", ".status-line"] { screen.tab.hover(css(part)) }
    }

    expect not screen.tab.overflows_horizontally(css("html, .panel, .servings"))
  })
}

test "each kind of control can be reached with the slab in sight" {
  set_time_limit(4m)
  on_each_screen("/?size=giant&tray=3", true, screen => {
    click_at(screen.tab, 5.0, 5.0)
    for control in [
      "Cherry", "3 up", "Dough", "3 down", css(".way:nth-child(2)"), "Copy borders", "Stamp others",
      "Hint", "Undo", "Redo", "Start over",
    ] {
      screen.play(control)
    }
  })
}

test "no tooltip covers the slab or the message line" {
  set_time_limit(4m)
  on_each_screen("/?size=giant&tray=3", false, screen => {
    for control in ["Copy borders", "Stamp others", "Undo", "Redo", "Start over"] {
      // Scrolling to the control may hide its tooltip until the pointer comes to it again.
      button = role(:button, control)
      for target in [button, css(".tally"), button] { screen.tab.hover(target) }
      wait(500ms)
      tip = screen.tab.bounding_box(role(:tooltip))
      expect not screen.tab.bounding_boxes(css(".tray, .status-line")).any(it => it.overlaps(tip))
    }
  })
}

test "going back up the panel by keyboard shows each control, and the slab too" {
  screen = open_screen("/?size=giant&tray=3", 390, 800)
  screen.tab.focus("Stamp others")
  while not screen.tab.is_focused("Hint") {
    screen.tab.press("shift+tab")
    screen.expect_slab_in_sight()
    if screen.tab.is_focused(css("#board")) { continue }
    (focused, line) =
      (screen.tab.bounding_box(css(":focus")), screen.tab.bounding_box(css(".status-line")))
    expect screen.shows(focused) and focused.y >= line.y + line.height
  }
}

test "every hint of a game can be read whole, down to the last" {
  set_time_limit(4m)
  (width, height) = each((320, 520), (568, 320), (844, 390))
  screen = open_screen("/?size=feast&tray=1", width, height)
  while not screen.tab.is_disabled("Hint") { screen.play("Hint") }
  for control in ["Line them up", "Bake another tray"] { screen.play(control) }
}

test "all of the message about a whole cutter can be read" {
  set_time_limit(2m)
  (width, height) = each((390, 800), (320, 520))
  screen = open_screen("/?size=giant&tray=16", width, height)
  drag_along(screen.tab, [
    (1.0, 8.0), (0.0, 8.0), (3.0, 8.0), (2.0, 8.0), (2.0, 7.0), (1.0, 7.0), (1.0, 6.0),
  ])
  screen.play("Stamp others")
  expect status(screen.tab) == "Stamped 9 cookies where the cutter fits only one way."
  screen.play("Stamp others")
  expect status(screen.tab) == whole_but_undecided and tally(screen.tab) == "10 of 14 cut out"
}

test "all of the message about a red stamp can be read" {
  screen = open_screen("/?size=nibble&tray=5", 320, 520)
  stamp_nibble_5_wrongly(screen.tab)
  screen.play("Stamp others")
  expect status(screen.tab) == red_stamp_first
}

test "all of the message about waiting icing can be read, and of the hint that lifts it" {
  screen = open_screen("/", 320, 520)
  drag_along(screen.tab, [(1.0, 2.0), (0.0, 2.0)])
  drag_along(screen.tab, [(4.0, 2.0), (4.0, 1.0)])
  expect status(screen.tab).ends_with("waits to join the cutter.")
  screen.expect_slab_in_sight()
  screen.play("Hint")
}

test "all of the longest messages can be read, about what's in the way and about a cleared square" {
  screen = open_screen("/", 320, 520)
  stamp_stems(screen.tab, 4)
  for control in ["1 left, 1 down", "Hint"] { screen.play(control) }
  expect status(screen.tab).starts_with("One square of your cutter doesn't suit")
  screen.tab.visit("/?size=nibble&tray=3")
  mark_cutter(screen.tab, ["1 left", "1 left, 1 up"], "2 left")
  click_at(screen.tab, 2.0, 2.0)
  screen.play("Stamp others")
  expect status(screen.tab).starts_with("Another stamp is in the way")
}

type Side = above | right | below

fn side_of_slab(tab: BrowserTab, part: BoundingBox) -> Side? {
  slab = tab.bounding_box(css(".tray"))
  if part.x >= slab.x + slab.width { return :right }
  if part.y >= slab.y + slab.height { return :below }
  if part.y + part.height <= slab.y { :above } else { none }
}

test "Hint and the panel change sides just where the layouts meet" {
  (width, height, hint, panel) = each(
    (1280, 641, Side.above, Side.right),
    (833, 1100, :above, :right),
    (1280, 640, :right, :right),
    (832, 1100, :below, :below),
  )
  tab = open_screen("/", width, height).tab
  expect side_of_slab(tab, tab.bounding_box("Hint")) == hint
  expect side_of_slab(tab, tab.bounding_box(css(".panel"))) == panel
}

test "the largest tray fits a small phone" {
  tab = open_tab("/?size=giant&tray=12")
  tab.resize(340, 700)
  expect not tab.overflows_horizontally(css("html"))
}

test "the toolbar's tooltips open upward just when the window has the large layout's width" {
  (width, height, side) = each((833, 1100, "top"), (833, 400, "top"), (832, 1100, "bottom"))
  expect open_screen("/", width, height).tab.attribute("Undo", "data-tip-side") == side
}

test "the subtitle and the words on Hint and How to play show only where there's room" {
  (width, height, are_shown) =
    each((1280, 641, true), (1280, 640, false), (769, 1100, true), (768, 1100, false))
  tab = open_screen("/", width, height).tab
  for words in [
    css(".masthead p"),
    css("[aria-label='Hint'] span"),
    css("[aria-label='How to play'] span"),
  ] {
    expect tab.is_visible(words) == are_shown
  }
}
