// The setter, which reveals seams until a slab can be divided in only one way.
import ./division { Division }
import ./grid { Edge }
import ./rivals { find_rival }
import ./slab { Slab }

pub type Puzzle { pub readonly slab: Slab, pub readonly answer: Division }
  claim @answer.divides(@slab)
  // No other cutter, and no other way to lay this one, fits the slab and its seams.
  claim every other: Division {
    if other.divides(@slab) {
      every square in @slab.squares() { other.chip_of(square) == @answer.chip_of(square) }
    }
  }

// Returns none if the cookies break a rule, as by overlapping.
pub fn Puzzle.set(answer: Division) -> Puzzle? {
  var slab = answer.fused()
  if not answer.divides(slab) { return none }

  while find_rival(slab, answer) is some(rival) {
    slab.seams.push(try telling_seam(slab, answer, rival))
  }

  // A later seam may also rule out all that an earlier one did.
  for seam in copy slab.seams {
    sparer = Slab { ..slab, seams: slab.seams.filter(other => other != seam) }
    if find_rival(sparer, answer) is none { slab = sparer }
  }

  Puzzle.checked(slab, answer)
}

fn Puzzle.checked(slab: Slab, answer: Division) -> Puzzle? {
  if answer.divides(slab) and find_rival(slab, answer) is none {
    Puzzle { slab, answer }
  } else {
    none
  }
}

// A border of the answer that runs through one of the rival's cookies. Taking the middle one keeps
// the seams from gathering in the top row.
fn telling_seam(slab: Slab, answer: Division, rival: Division) -> Edge? {
  edges = slab.inner_edges().filter(edge => answer.separates(edge) and not rival.separates(edge))
  edges.get(edges.size / 2)
}
