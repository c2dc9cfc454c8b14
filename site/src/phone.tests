// On a phone, the whole slab and the message line stay in sight, whichever control is used.
import test_tabs { BoundingBox, BrowserTab, css, open_tab }
import ./player { click_at, drag_along, status }

with test_tabs

data Phone { tab: BrowserTab, width: Int, height: Int }

fn open_phone(address: Str, width: Int, height: Int) -> Phone {
  tab = open_tab(address)
  tab.resize(width, height)
  Phone { tab, width, height }
}

fn Phone.shows(self, box: BoundingBox) -> Bool {
  0.0 <= box.x <= F64(@width) - box.width and 0.0 <= box.y <= F64(@height) - box.height
}

fn Phone.expect_slab_in_sight(self) {
  (tray, line) = (@tab.bounding_box(css(".tray")), @tab.bounding_box(css(".status-line")))
  expect @shows(tray) and @shows(line)
  expect tray.y + tray.height <= line.y

  // A message that's too long would fill the line, up to its border, and scroll inside it.
  expect @tab.bounding_box(css(".status-line p")).height < line.height - 2.0
}

// A click scrolls to its control, and fails if that's covered.
fn Phone.play(self, control: Str) {
  @tab.click(control)
  @expect_slab_in_sight()
}

test "upright, Stamp others solves the slab in plain sight" {
  phone = open_phone("/", 390, 800)
  drag_along(phone.tab, [(2.0, 0.0), (1.0, 0.0), (1.0, 1.0), (1.0, 0.0), (2.0, 0.0), (3.0, 0.0)])
  phone.play("Stamp others")
  expect status(phone.tab) == "Every cookie matches, toppings and all."
}

test "upright, a Giant stays in sight of the panel, with squares at least 24 pixels wide" {
  phone = open_phone("/?size=giant&tray=3", 390, 800)
  click_at(phone.tab, 5.0, 5.0)
  for control in ["1 up", "Not here", "Flipped and turned left", "Copy borders"] {
    phone.play(control)
  }

  // The drawing is 13 squares each way, with its margin.
  expect phone.tab.attribute(css("#board"), "viewBox") == "-1 -1 13 13"
  board = phone.tab.bounding_box(css("#board"))
  expect min(board.width, board.height) / 13.0 >= 24.0
}

test "sideways, a hint's rings and its text are on the screen together" {
  phone = open_phone("/?size=giant&tray=3", 844, 390)
  phone.play("Hint")
  expect phone.tab.bounding_boxes(css(".spotlight")).all(ring => phone.shows(ring))
  phone.play("Stamp others")
}
