// Drawings of dough and toppings. Their colors are in baking.css.
import ./frame { Frame }
import ../rules/cutter { Cutter }
import ../rules/pose { Pose, at_rest }
import ../rules/grid { Square }
import ../rules/slab { Slab }
import ./paths

pub view Dough(squares: [Square]) {
  live edge = paths.outline(squares, -0.1, wobble: 0.025)

  <path class="dough-shadow" transform="translate(0.03 0.17)" d={@edge}/>
  <path class="dough-side" transform="translate(0 0.09)" d={@edge}/>
  <path class="dough-crust" d={@edge}/>
  <path class="dough-top" d={paths.outline(squares, 0.01, wobble: 0.025)}/>
  <path class="dough-specks" d={specks(squares, 0.36)}/>
}

fn specks(squares: [Square], spread: F64) -> Text {
  var path = ""
  for square in squares {
    for speck in 1..=3 {
      seed = F64(square.x * 37 + square.y * 91 + speck * 53)
      (x, y) = (F64(square.x) + spread * seed.sin(), F64(square.y) + spread * (seed * 1.7).cos())
      path.add("M{x.to_fixed(2)} {y.to_fixed(2)}h0.01")
    }
  }

  path
}

const flavors: List<Literal> = [
  "#ffc2d4", "#b9e8cf", "#bfdcff", "#dcc8fa", "#fff8ec", "#aee6ea", "#dff0a8",
]

// `number` picks the color.
pub view Icing(squares: [Square], number: Int, inset: F64 = 0.11) {
  live shape = paths.outline(squares, inset, wobble: 0.015)

  <path class="threads" style.stroke={flavors[number % flavors.size]} d={paths.threads(squares)}/>
  <path class="topping-shadow" transform="translate(0 0.04)" d={@shape}/>
  <path class="icing" style.fill={flavors[number % flavors.size]} d={@shape}/>
}

// Icing that hasn't set. It's drawn under the rest of its cookie's, so `squares` has those too.
pub view WetIcing(squares: [Square], number: Int) {
  <path
    class="waiting"
    style.fill={flavors[number % flavors.size]}
    d={paths.outline(squares, 0.19)}
  />
}

// This takes the flag's place on a stamp that could still lie more than one way.
pub view QuestionMark(chip: Square) {
  <text class="question" transform="translate({chip.x} {chip.y}) scale(0.02)" y="8">"?"</text>
}

// A little flag on the chip. It looks different in all eight orientations, as a cutter that's only
// partly known may not.
pub view Pointer(pose: Pose) {
  live flip = if pose.orientation.is_flipped { -1 } else { 1 }

  <path
    class="pointer"
    transform="translate({pose.chip.x} {pose.chip.y}) rotate({pose.orientation.degrees}) scale({@flip} 1)"
    d="M-0.03 0.12V-0.11L0.09 -0.04L-0.03 0.02"
  />
}

pub view Toppings(slab: Slab) {
  for square, topping in slab.toppings {
    match topping {
      :plain => {}
      :chip => <Chip square={square}/>
      :cherry => <Cherry square={square}/>
    }
  }
}

pub view CutterToppings(cutter: Cutter, pose: Pose) {
  <Chip square={pose.chip}/>
  if cutter.cherry is some(cherry) { <Cherry square={pose.place(cherry)}/> }
}

view Chip(square: Square) {
  <g class="chocolate" transform="translate({square.x} {square.y})">
    <path class="topping-shadow" transform="translate(0.01 0.04)" d={chip_shape}/>
    <path class="chocolate-body" d={chip_shape}/>
    <path class="chocolate-shine" d="M-0.17 0.05Q-0.12 -0.09 -0.03 -0.18"/>
  </g>
}

const chip_shape = "M-0.07 -0.22Q0.02 -0.29 0.09 -0.19L0.24 0.07Q0.29 0.2 0.14 0.22Q0 0.24 -0.15 0.21Q-0.29 0.18 -0.23 0.05Z"

pub view Cherry(square: Square) {
  <g class="cherry" transform="translate({square.x} {square.y})">
    <circle class="topping-shadow" cx="0.01" cy="0.08" r="0.21"/>
    <circle class="cherry-body" cy="0.04" r="0.2"/>
    <path class="cherry-shine" d="M-0.12 0.02Q-0.11 -0.05 -0.06 -0.07"/>
    <path class="cherry-stem" d="M0.02 -0.1Q0.03 -0.26 0.17 -0.31"/>
  </g>
}

pub view Cross(square: Square) {
  <path class="cross" d="M{square.x} {square.y}m-0.15 -0.15l0.3 0.3m0 -0.3l-0.3 0.3"/>
}

// A finished cookie, with its chip at the origin. It has no shadow, since it may be turned or
// flipped.
pub view Cookie(cutter: Cutter, number: Int) {
  live squares = cutter.cookie(at_rest)

  <path class="biscuit" d={paths.outline(@squares, 0.03, wobble: 0.015)}/>
  <Icing squares={@squares} number={number} inset={0.14}/>
  <path class="sprinkles" d={specks(@squares, 0.24)}/>
  <CutterToppings cutter={cutter} pose={at_rest}/>
}

pub view Portrait(cutter: Cutter, number: Int) {
  <svg
    class="portrait"
    viewBox={Frame.around(cutter.cookie(at_rest), 0.15).view_box()}
    aria-hidden="true"
  >
    <Cookie cutter={cutter} number={number}/>
  </svg>
}
