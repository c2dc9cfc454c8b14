// The slab on its baking tray.
import ./art/baking { Dough, Toppings }
import ./art/frame { Frame }
import ./art/paths
import ./game

live frame = Frame.around(game.slab.squares(), 0.5)

pub view Board() {
  <svg id="board" viewBox={@frame.view_box()} role="img" aria-label="The slab">
    <Dough squares={game.slab.squares()}/>
    <path class="grid" d={paths.lines(game.slab.inner_edges())}/>
    <path class="seams" d={paths.lines(game.slab.seams)}/>
    <path class="seam-stitches" d={paths.lines(game.slab.seams)}/>
    <Toppings slab={game.slab}/>
  </svg>
}
