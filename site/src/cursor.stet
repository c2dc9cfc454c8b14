// Playing on the slab with the keyboard.
import ./game
import ./hand
import ./keys { arrow_of }
import ./rules/grid { Direction, Edge, Square }
import ./stamping

var moved_to: Square? = none

// The cursor stays hidden for those who only use a pointer.
var is_shown = false

live square = if @moved_to is some(there) and game.slab.has(there) {
  there
} else {
  game.slab.chips()[0]
}

pub fn press(event: KeyEvent) {
  if arrow_of(event) is some(direction) {
    next = @square.step(direction)
    if event.shift {
      hand.tap(:line(Edge.between(@square, next)))
    } else if game.slab.has(next) {
      @moved_to = next
    }
  } else if event.key is "Enter" | " " {
    hand.tap(:square(@square))
  } else if event.key is "p" | "P" and not (event.alt or event.ctrl or event.meta) {
    // Enter would settle the chip. This leaves it as it is, so that icing can start from it.
    if stamping.cookie_at(@square) is some(chip) { stamping.select(chip) }
  } else {
    return
  }

  event.prevent_default()
  @is_shown = true
}

pub fn hide() { @is_shown = false }

pub view Cursor() {
  if @is_shown {
    <rect
      class="cursor"
      x={F64(@square.x) - 0.44}
      y={F64(@square.y) - 0.44}
      width="0.88"
      height="0.88"
      rx="0.16"
    />
  }
}

// Tells a screen reader what's under the cursor.
pub view Commentary() {
  <p class="sr-only commentary" aria-live="polite">
    if @is_shown { {description()} }
  </p>
}

fn description() -> Text {
  topping = game.slab.toppings.get(@square) else panic("the cursor is on the slab")
  var text = "Row {@square.y + 1}, column {@square.x + 1}, {topping.name}"
  stamps = game.work.stamps_over(@square)
  if not stamps.is_empty() { text.add(", iced") }
  if stamps.any(stamp => stamp.waiting.has(@square)) { text.add(", waiting to join the cutter") }
  if game.work.is_open(@square) {
    count = game.work.ways_at(game.slab, @square).size
    text.add(", open stamp, {count.with_noun("way fits", "ways fit")}")
  }

  if stamping.selected == @square and not game.work.is_settled(@square) { text.add(", picked") }
  borders = game.work.borders(game.slab)
  for direction in Direction.all {
    next = @square.step(direction)
    if not game.slab.has(next) or borders.has(Edge.between(@square, next)) {
      text.add(", border {direction.name}")
    }
  }

  text
}
