// The rules and the controls, with a small worked example.
import icons { Icon }
import widgets/dialog
import widgets/shortcuts
import ./rules/rivals { find_rival }
import ./art/baking { Dough, Icing, Toppings }
import ./art/frame { Frame }
import ./rules/cutter { Cutter }
import ./rules/division { Division }
import ./rules/grid { Offset, Square }
import ./rules/pose { Pose, at_rest }
import ./toolbar

const example = Division {
  cutter: Cutter {
    squares: [Offset(0, 0), Offset(1, 0), Offset(2, 0), Offset(2, 1)],
    cherry: Offset(2, 0),
  },
  poses: [
    at_rest,
    Pose { chip: Square(3, 0), orientation: :right },
    Pose { chip: Square(4, 0), orientation: :flipped_left },
  ],
}

expect example.divides(example.fused()) and find_rival(example.fused(), example) is none

pub view Help() {
  var is_open = false

  <button class="ghost" aria-label="How to play" on.click={@is_open = true}>
    <Icon name={icons.book_open}/><span class="spare-words">"How to play"</span>
  </button>
  if @is_open {
    <dialog.Dialog class="leaflet" aria-label="Rules" on.close={@is_open = false}>
      <h2 tabindex="-1" autofocus>"The cookies have fused!"</h2>
      <p>
        "Cut the slab into identical cookies. They all came from one cutter, turned or flipped, and each has its chip and its cherry in the same spots. There's just one solution."
      </p>
      <div class="example">
        <Example squares={0} caption="Three chips, so three cookies."/>
        <Example squares={3} caption="Each chip finds its cherry…"/>
        <Example squares={4} caption="…and they all grow alike."/>
      </div>
      <Controls/>
      <details>
        <summary>"With a keyboard"</summary>
        <p>
          "Tab to the slab. The arrows move, Shift and an arrow cuts, and Enter clicks the square."
        </p>
        <p>
          "To ice from a bare chip, press P on it, which picks it without stamping it. Then press Enter on the squares beside its cookie. Enter also takes a waiting square off, and settles a picked chip that has a question mark."
        </p>
        <shortcuts.Sheet commands={toolbar.commands}/>
      </details>
      <footer><button class="primary" on.click={@is_open = false}>"Let's bake"</button></footer>
    </dialog.Dialog>
  }
}

// The example's slab, with this many of the cutter's squares iced.
view Example(squares: Int, caption: Str) {
  live slab = example.fused()
  live part = Cutter { ..example.cutter, squares: example.cutter.squares[..squares] }

  <figure>
    <svg viewBox={Frame.around(@slab.squares(), 0.35).view_box()} aria-hidden="true">
      <Dough squares={@slab.squares()}/>
      for number, pose in example.poses key number {
        <Icing squares={@part.cookie(pose)} number={number}/>
      }
      <Toppings slab={@slab}/>
    </svg>
    <figcaption>{caption}</figcaption>
  </figure>
}

view Controls() {
  <dl class="controls">
    <dt>"Cut"</dt>
    <dd>"Click or drag along the grid lines. Do it again to mend a cut."</dd>
    <dt>"Ice"</dt>
    <dd>
      "Drag out from a chip to add squares to your cutter, or mark them in its panel. Click an iced square to take it away."
    </dd>
    <dt>"Stamp"</dt>
    <dd>
      "Click another chip to stamp the cutter there, and again to turn or flip it. Its flag shows which way it faces. Every stamp follows the cutter as it grows."
    </dd>
    <dt>"Open"</dt>
    <dd>
      "A question mark means that an iced cookie could still lie more than one way, so it shows only what's sure. Ice more to narrow it down. To settle it, pick its chip and click it again, or choose a way under Stamp it."
    </dd>
    <dt>"Waiting"</dt>
    <dd>
      "Pale icing with a beaded edge waits on its own cookie, until its place in the cutter is known. Click it to take it off."
    </dd>
    <dt>"Seams"</dt>
    <dd>
      "A dark, dotted line is a true border. It's revealed because another cutter or another division would fit without it."
    </dd>
    <dt>"Trays"</dt>
    <dd>
      "A tray's number is sometimes skipped because it's a puzzle that you've already solved, perhaps turned or flipped."
    </dd>
  </dl>
}
