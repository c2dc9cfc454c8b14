// The side panel in which the player builds up the cutter.
import ./art/baking { Cherry, Cross, CutterToppings, Pointer }
import ./art/paths
import ./game
import ./keys { arrow_of }
import ./rules/cutter { chip_offset }
import ./rules/grid { Offset, Square }
import ./rules/pose { at_rest }
import ./rules/sketch { Mark }

// The grid starts by showing this many squares on each side of the chip.
const usual_reach = 3

var brush = Mark.dough

live sketch = game.work.sketch
live limit = game.slab.cookie_size()

// The grid grows when the cutter comes to its edge, and never leaves a gap outside.
live wanted_reach = max(furthest(@sketch.cutter.squares) + 1, furthest(@sketch.gaps))
live reach = min(max(usual_reach, @wanted_reach), @limit - 1)

fn furthest(offsets: [Offset]) -> Int { offsets.map(offset => offset.ring()).max() else 0 }

pub view Bench() {
  <section class="bench">
    <header>
      <h2>"Your cutter"</h2>
      <span class="muted square-count">"{@sketch.size()} of {@limit} squares"</span>
    </header>
    <div class="pad"><Drawing/><Cells/></div>
    <div class="segmented brushes" role="group" aria-label="What to mark">
      for mark in Mark.all {
        <button aria-pressed={@brush == mark} on.click={@brush = mark}>
          <Swatch mark={mark}/>{name_of(mark)}
        </button>
      }
    </div>
  </section>
}

table name_of(mark: Mark) -> Str {
  :dough  => "Dough"
  :cherry => "Cherry"
  :gap    => "Not here"
}

view Swatch(mark: Mark) {
  <svg viewBox="-0.36 -0.36 0.72 0.72" aria-hidden="true">
    match mark {
      :dough => <rect class="filling" x="-0.28" y="-0.28" width="0.56" height="0.56" rx="0.14"/>
      :cherry => <Cherry square={Square(0, 0)}/>
      :gap => <Cross square={Square(0, 0)}/>
    }
  </svg>
}

view Drawing() {
  live corner = -F64(@reach) - 0.5
  live shape = paths.outline(@sketch.cutter.cookie(at_rest), 0.02)

  <svg viewBox="{@corner} {@corner} {2 * @reach + 1} {2 * @reach + 1}" aria-hidden="true">
    <path class="steel-shadow" transform="translate(0.02 0.07)" d={@shape}/>
    <path class="filling steel" d={@shape}/>
    <path class="steel-shine" d={@shape}/>
    <CutterToppings cutter={@sketch.cutter} pose={at_rest}/>
    <Pointer pose={at_rest}/>
    for gap in @sketch.gaps key gap { <Cross square={at_rest.place(gap)}/> }
  </svg>
}

// A button over each square. Tab stops at just one of them, and the arrow keys move among them.
view Cells() {
  var focused = chip_offset
  live tab_stop = if is_shown(@focused) { @focused } else { chip_offset }

  fn step(event: KeyEvent) {
    direction = arrow_of(event) else return
    event.prevent_default()
    next = Offset(@tab_stop.x + direction.x, @tab_stop.y + direction.y)
    if is_shown(next) { Window.focus("cell_{next.x}_{next.y}") }
  }

  <div
    class="cells"
    style.grid-template-columns="repeat({2 * @reach + 1}, 1fr)"
    role="group"
    aria-label="The cutter's squares"
    on.keydown={step(event)}
  >
    for y in -@reach..=@reach {
      for x in -@reach..=@reach {
        offset = Offset(x, y)
        if is_shown(offset) {
          <button
            id="cell_{x}_{y}"
            class="plain"
            aria-label={label_of(offset)}
            tabindex={if offset == @tab_stop { 0 } else { -1 }}
            on.focus={@focused = offset}
            on.click={toggle(offset, @brush)}
            on.contextmenu.prevent={toggle(offset, :gap)}
          ></button>
        } else {
          <span></span>
        }
      }
    }
  </div>
}

fn is_shown(offset: Offset) -> Bool { offset.ring() <= @reach and offset.distance() < @limit }

fn toggle(offset: Offset, mark: Mark) {
  wanted = if @sketch.mark_at(offset) == mark { none } else { some(mark) }
  game.attempt(:slab, work => work.sketch.set(offset, wanted, @limit))
}

fn label_of(offset: Offset) -> Text {
  if offset == chip_offset { return "The chip" }
  place = [steps(offset.x, "left", "right"), steps(offset.y, "up", "down")]
    .filter_map(it => it)
    .join(", ")
  if @sketch.mark_at(offset) is some(mark) { "{place}: {name_of(mark)}" } else { place }
}

fn steps(count: Int, backward: Str, forward: Str) -> Text? {
  if count == 0 { return none }
  "{count.abs()} {if count < 0 { backward } else { forward }}"
}
