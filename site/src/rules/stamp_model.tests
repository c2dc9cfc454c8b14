// A plain model of stamps, by the rules in README.md, for the tests to compare with. It reads the
// saved form of the work, and uses none of the code that finds where a cutter fits.
import ./grid { Edge, Offset, Square }
import ./pose { Pose }
import ./sketch { Mark }
import ./slab { Slab, Topping }
import ./work { Work }

// The squares of a cutter, with the topping of each.
pub type Shape = List<(Offset, Topping)>

pub fn shape_of(work: Work) -> Shape {
  cutter = work.sketch.cutter
  cutter.squares.map(offset => (offset, cutter.topping(offset)))
}

pub fn squares_under(shape: Shape, pose: Pose) -> List<Square> {
  shape.map(((offset, _)) => pose.place(offset))
}

// These are none for a bare chip.
pub fn ways_of(chip: Square, work: Work) -> List<Pose> {
  Pose.all_at(chip).filter(
    pose => work.stamps.get(chip) == pose.orientation
      or work.open_stamps.get(chip) is some(open) and open.orientations.has(pose.orientation)
  )
}

pub fn waiting_on(chip: Square, work: Work) -> List<Square> {
  work.open_stamps.get(chip)?.waiting else []
}

pub fn shown_on(chip: Square, shape: Shape, work: Work) -> List<Square> {
  cookies = ways_of(chip, work).map(way => squares_under(shape, way))
  shared = (cookies.first() else return []).filter(square => cookies.all(it => it.has(square)))
  Set.of(shared + waiting_on(chip, work)).keys()
}

pub fn cookie_with(iced: [Square], shape: Shape, pose: Pose) -> List<Square> {
  Set.of(squares_under(shape, pose) + iced).keys()
}

// The ways of a chip's stamp, or of a bare chip, that fit with these squares iced as well.
pub fn ways_with(iced: [Square], shape: Shape, chip: Square, work: Work, slab: Slab) -> List<Pose> {
  own = ways_of(chip, work)
  fitting = Pose.all_at(chip).filter(pose => {
    if not own.is_empty() and not own.has(pose) { return false }
    if shape.any(((offset, topping)) => slab.toppings.get(pose.place(offset)) != topping) {
      return false
    }

    cookie = cookie_with(iced, shape, pose)
    taken = slab.chips().filter(it => it != chip).flat_map(it => shown_on(it, shape, work))
    cookie.size <= slab.cookie_size()
      and cookie.all(square => slab.has(square) and not taken.has(square))
      and cookie.all(square => pose.offset_of(square).distance() < slab.cookie_size())
      and cookie.count(square => slab.toppings.get(square) == :chip) == 1
      and cookie.count(square => slab.toppings.get(square) == :cherry) <= 1
      and not (slab.seams + work.cuts).any(it => cookie.has(it.first) and cookie.has(it.second))
  })

  keeping = fitting.filter(pose => not work.sketch.gaps.any(gap => iced.has(pose.place(gap))))
  if keeping.is_empty() { fitting } else { keeping }
}

pub fn ways_to_lie(shape: Shape, chip: Square, work: Work, slab: Slab) -> List<Pose> {
  ways_with(waiting_on(chip, work), shape, chip, work, slab)
}

// The chips of the cookies that are iced whole and aren't red, but have a square that waits.
pub fn whole_but_waiting(work: Work, slab: Slab) -> List<Square> {
  shape = shape_of(work)
  slab.chips().filter(
    chip => not waiting_on(chip, work).is_empty()
      and shown_on(chip, shape, work).size == slab.cookie_size()
      and not ways_to_lie(shape, chip, work, slab).is_empty()
  )
}

pub fn is_border(edge: Edge, work: Work, slab: Slab) -> Bool {
  shape = shape_of(work)
  if (slab.seams + work.cuts).has(edge) { return true }
  slab.chips().any(
    chip => not ways_of(chip, work).is_empty() and ways_of(chip, work).all(way => {
      cookie = cookie_with(waiting_on(chip, work), shape, way)
      [outside] = [edge.first, edge.second].filter(side => not cookie.has(side)) else return false
      cookie.size >= slab.cookie_size()
        or work.sketch.gaps.any(gap => way.place(gap) == outside)
        or slab.chips().any(other => shown_on(other, shape, work).has(outside))
    })
  )
}

// Work, without the order that things were done in.
pub data Picture {
  marks: Map<Offset, Mark>,
  ways: Map<Square, List<Pose>>,
  waiting: Map<Square, Set<Square>>,
}

pub fn picture_of(work: Work, slab: Slab) -> Picture {
  marked = work.sketch.cutter.squares + work.sketch.gaps
  Picture {
    marks: Map.of(marked, it => (it, work.sketch.mark_at(it) else panic("it's marked"))),
    ways: Map.of(slab.chips(), chip => (chip, ways_of(chip, work))),
    waiting: Map.of(slab.chips(), chip => (chip, Set.of(waiting_on(chip, work)))),
  }
}

fn Picture.marks_with(self, squares: [Square], way: Pose, slab: Slab) -> Map<Offset, Mark> {
  var marks = @marks
  for square in squares {
    marks[way.offset_of(square)] = if slab.toppings.get(square) == :cherry {
      :cherry
    } else {
      :dough
    }
  }

  marks
}

fn Picture.has_square(self, offset: Offset) -> Bool { @marks.get(offset) is some(:dough | :cherry) }

pub fn Picture.is_free(self, ways: [Pose]) -> Bool {
  axes = [Offset(1, 0), Offset(0, 1)]
  ways.all(a => ways.all(b => {
    @marks.all((offset, mark) => @marks.get(a.offset_of(b.place(offset))) == mark)
      and @ways.all(
        (chip, others) => chip == a.chip or others.all(one => others.any(other => {
          axes.all(axis => other.place(axis) == one.place(a.offset_of(b.place(axis))))
        }))
      )
  }))
}

pub type Outcome = refused | free | joined | waits | whole

pub fn model_icing(work: Work, slab: Slab, chip: Square, squares: [Square]) -> (Outcome, Picture) {
  before = picture_of(work, slab)
  iced = waiting_on(chip, work) + squares
  ways = ways_with(iced, shape_of(work), chip, work, slab)
  first = ways.first() else return (:refused, before)
  var after = copy before
  after.waiting[chip] = Set()
  if before.is_free(ways) {
    after.marks = before.marks_with(iced, first, slab)
    after.ways[chip] = ways.filter(way => before.marks_with(iced, way, slab) == after.marks)
    return (:free, after)
  }

  agreed = iced.filter(square => Set.of(ways.map(way => way.offset_of(square))).size == 1)
  after.marks = before.marks_with(agreed, first, slab)
  after.ways[chip] = ways
  shared = slab.squares().filter(square => ways.all(way => after.has_square(way.offset_of(square))))
  waiting = Set.of(iced.filter(square => not shared.has(square)))
  if waiting.size == 0 { return (:joined, after) }
  if shared.size + waiting.size < slab.cookie_size() {
    after.waiting[chip] = waiting
    return (:waits, after)
  }

  after.marks = before.marks_with(iced, first, slab)
  after.ways[chip] = [first]
  for other in slab.chips().filter(it => it != chip and not ways_of(it, work).is_empty()) {
    covering = Pose.all_at(other)
      .filter(way => shown_on(other, shape_of(work), work).all(square => {
        match slab.toppings.get(square) {
          some(:chip) => square == other
          some(:cherry) => after.marks.get(way.offset_of(square)) == :cherry
          some(:plain) => after.marks.get(way.offset_of(square)) == :dough
          none => false
        }
      }))

    if covering.is_empty() { continue }
    after.ways[other] = covering
    after.waiting[other] = Set()
  }

  (:whole, after)
}
