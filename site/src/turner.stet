// The side panel that orients the picked cookie, and stamps the cutter onto the others.
import icons { Icon }
import ./art/baking { CutterToppings, Pointer }
import ./art/frame { Frame }
import ./art/paths
import ./game
import ./rules/blame { why_stranded }
import ./rules/grid { Square }
import ./rules/pose { Pose }
import ./stamping

live ways = if stamping.selected is some(chip) { game.work.ways_at(game.slab, chip) } else { [] }

pub view Turner() {
  <section>
    <header>
      <h2>"Stamp it"</h2>
      <span class="muted way-count">{summary()}</span>
    </header>
    <div class="ways" role="group" aria-label="Orientation">
      for pose in Pose.all_at(stamping.selected else Square(0, 0)) key pose.orientation {
        <Way pose={pose}/>
      }
    </div>
    <div class="actions">
      <button
        disabled={stamping.selected_stamp is none}
        data-tip="Puts the borders around the picked cookie into the cutter, and so onto every stamp"
        on.click={stamping.copy_borders()}
      >
        <Icon name={icons.scan}/>"Copy borders"
      </button>
      <button
        class="primary"
        data-tip="Stamps each chip where the cutter fits only one way"
        on.click={stamping.stamp_known()}
      >
        <Icon name={icons.stamp}/>"Stamp others"
      </button>
    </div>
  </section>
}

fn summary() -> Text {
  chip = stamping.selected else return "Pick a chip on the slab"
  if not @ways.is_empty() {
    count = @ways.size.with_noun("way", "ways")
    return if game.work.is_open(chip) { "Open: {count}" } else { "Fits this chip {count}" }
  }

  match why_stranded(game.work, game.slab, chip) {
    :stamp_in_way | :cut_in_way => "Blocked on this chip"
    else => "Doesn't fit this chip"
  }
}

view Way(pose: Pose) {
  live cutter = game.work.sketch.cutter
  live squares = @cutter.cookie(pose)
  live is_ruled_out = stamping.selected is not none and not @ways.has(pose)

  <button
    class="way"
    class.ruled-out={@is_ruled_out}
    aria-label="{pose.orientation.label}{if @is_ruled_out { ", doesn't fit" } else { "" }}"
    aria-pressed={stamping.selected_stamp?.ways == [pose].list()}
    disabled={stamping.selected is none}
    on.click={stamping.toggle(pose)}
  >
    <svg viewBox={Frame.around(@squares, 0.3).view_box()} aria-hidden="true">
      <path class="shape" d={paths.outline(@squares, 0.03)}/>
      <CutterToppings cutter={@cutter} pose={pose}/>
      <Pointer pose={pose}/>
    </svg>
  </button>
}
