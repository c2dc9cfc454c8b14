// A solved tray. The cookies come apart, and then turn and flip into rows to show that they match.
import icons { Icon }
import ./board
import ./art/baking { Cookie, Portrait }
import ./art/frame { Frame }
import ./art/paths { Point }
import ./game
import ./rules/pose { Pose, at_rest }
import ./tray_link { TrayLink }

type Layout = fused | apart | lined_up

// Each cookie shrinks to this scale about its own center, which opens gaps between them.
const apart_scale = 0.88

var layout = Layout.fused

live cutter = game.puzzle.answer.cutter
live cookie_frame = Frame.around(@cutter.cookie(at_rest), 0.22)

action come_apart() {
  restart if running

  @layout = :fused
  await sleep(300ms)
  @layout = :apart
  await sleep(1800ms)
  @layout = :lined_up
}

task follow_the_game {
  restart on game.is_solved, game.tray

  come_apart.stop()
  @layout = :fused
  if game.is_solved { come_apart() }
}

pub view Cookies() {
  <svg
    id="cookies"
    key={game.tray}
    viewBox={board.frame.view_box()}
    role="img"
    aria-label="The finished cookies"
  >
    for number, pose in game.puzzle.answer.poses.sorted_by(it => (it.chip.y, it.chip.x))
        key number {
      <MovingCookie pose={pose} number={number}/>
    }
  </svg>
}

view MovingCookie(pose: Pose, number: Int) {
  (center, scale) = match @layout {
    :fused => (center_on_slab(pose), 1.0)
    :apart => (center_on_slab(pose), apart_scale)
    :lined_up => board.frame.slot(number, game.puzzle.answer.poses.size, @cookie_frame)
  }

  facing = if @layout == :lined_up { at_rest.orientation } else { pose.orientation }
  across = if facing.is_flipped { -scale } else { scale }
  (x, y) = (-@cookie_frame.center.x, -@cookie_frame.center.y)

  <g
    class="moving"
    style.transform="translate({center.x}px, {center.y}px) rotate({facing.degrees}deg) scale({across}, {scale}) translate({x}px, {y}px)"
    style.transition-delay="{number * 45}ms"
  >
    <Cookie cutter={@cutter} number={number}/>
  </g>
}

fn center_on_slab(pose: Pose) -> Point { Frame.around(@cutter.cookie(pose), 0.0).center }

pub view Applause() {
  <section class="applause">
    <Portrait cutter={@cutter} number={game.tray.number}/>
    <h2>"That's the cutter!"</h2>
    <p class="muted">"It made all {game.slab.chips().size} cookies. One of them is in your jar."</p>
    <TrayLink class="button primary" autofocus from={game.tray} link={:unsolved}>
      "Bake another tray"<Icon name={icons.arrow_right}/>
    </TrayLink>
    <button
      on.click={
        come_apart.stop()
        @layout = if @layout == :lined_up { :apart } else { :lined_up }
      }
    >
      if @layout == :lined_up { "Put them back" } else { "Line them up" }
    </button>
  </section>
}
