// The slab on its baking tray.
import ./cursor { Commentary, Cursor }
import ./stamping
import ./art/baking { Dough, Icing, Pointer, QuestionMark, Toppings, WetIcing }
import ./art/frame { Frame }
import ./art/paths
import ./game
import ./hand

pub live frame = Frame.around(game.slab.squares(), 0.5)

pub view Board() {
  <svg
    id="board"
    viewBox={@frame.view_box()}
    role="application"
    tabindex="0"
    aria-label="The slab. Arrows move, Shift and an arrow cuts, and Enter stamps a chip or ices a square. P picks a chip without stamping it, to ice from there."
    on.keydown={cursor.press(event)}
    on.blur={cursor.hide()}
    on.pointerdown={
      cursor.hide()
      if event.button == 0 { hand.press(event.id, @frame.point_of(event)) }
    }
    on.pointermove={hand.move(event.id, @frame.point_of(event))}
    on.pointerup={hand.release(event.id)}
    on.pointercancel={hand.cancel()}
    on.pointerleave={hand.leave()}
  >
    <Dough squares={game.slab.squares()}/>
    <Pieces/>
    <path class="grid" d={paths.lines(game.slab.inner_edges())}/>
    <Stamps/>
    <Borders/>
    <Toppings slab={game.slab}/>
    for pose in hand.draft.settled_poses() key pose.chip { <Pointer pose={pose}/> }
    for chip in hand.draft.open_chips() key chip { <QuestionMark chip={chip}/> }
    if stamping.selected is some(chip) {
      <circle class="selected" cx={chip.x} cy={chip.y} r="0.34"/>
    }
    if game.notice?.topic is some(:hint(rings)) {
      for square in Set.of(rings) key square {
        <circle class="spotlight" cx={square.x} cy={square.y} r="0.42"/>
      }
    }
    <Aim/>
    <Cursor/>
  </svg>
  <Commentary/>
}

view Pieces() {
  for piece in game.pieces if piece.is_cookie(game.slab) key piece.squares[0] {
    <path class="cut-out" d={paths.outline(piece.squares, 0.1)}/>
  }
  if game.burnt_piece is some(piece) {
    <path class="spoiled" d={paths.outline(piece.squares, 0.1)}/>
  }
}

view Stamps() {
  live misfits = hand.draft.misfits(game.slab)

  for number, chip in game.slab.chips() key chip {
    stamp = hand.draft.stamp_at(chip) else continue
    cutter = hand.draft.sketch.cutter
    <g class="stamp" class.misfit={@misfits.has(chip)} data-chip="{chip.x},{chip.y}">
      if not stamp.waiting.is_empty() {
        <WetIcing squares={stamp.squares(cutter)} number={number}/>
      }
      <Icing squares={stamp.shared_squares(cutter)} number={number}/>
    </g>
  }
}

// Shows what a click would do.
view Aim() {
  match hand.hovered {
    some(:line(edge)) if game.slab.can_cut(edge) => <path class="aim" d={paths.lines([edge])}/>
    some(:square(square)) if stamping.cookie_at(square) is not none => <circle
      class="handle"
      cx={square.x}
      cy={square.y}
      r="0.34"
    />
    else => {}
  }
}

view Borders() {
  <path class="borders" d={paths.lines(hand.draft.borders(game.slab))}/>
  <path class="cut-crust" d={paths.lines(hand.draft.cuts)}/>
  <path class="cuts" d={paths.lines(hand.draft.cuts)}/>
  <path class="seams" d={paths.lines(game.slab.seams)}/>
  <path class="seam-stitches" d={paths.lines(game.slab.seams)}/>
}
