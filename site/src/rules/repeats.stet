// Where a link to another tray leads, as it passes over the puzzles that have been solved.
import ./diary { Diary, Keepsake }
import ./likeness { Likeness, likeness_of, likeness_of_cutter }
import ./repeat_proofs { has_puzzle, is_twin, leads_to }
import ./tray { Tray }

// The baker knows only so many puzzles. Once they're all solved, a search would never end.
pub const most_repeats_in_a_row = 1000

pub table Link | step: Int | stops_at_solved: Bool {
  unsolved     | 1         | false
  next         | 1         | true
  previous     | -1        | true
}

// A twin is a tray that isn't in the jar, but is the same puzzle as one that is. So it's a repeat
// unless it has been begun. Finding twins takes baking, and a route knows nothing of the player's
// work, so that a move doesn't mean finding them again.
pub data Route { twins: List<Tray>, end: Tray }

// The route starts with `from` itself. If the trays run out, its end has no address.
pub fn Route.find(
  from: Tray,
  link: Link,
  jar: Map<Tray, Keepsake>,
  most_in_a_row: Int = most_repeats_in_a_row,
) -> Route {
  claim leads_to(result.end, result.twins, from, link, jar)
  claim if result.end.has_address() {
    if jar.has(result.end) {
      link.stops_at_solved
    } else {
      result.twins.size >= most_in_a_row or not has_puzzle(jar, result.end)
    }
  }

  var solved = Solved(jar), twins = List<Tray>(), next = from, in_a_row = 0
  while next.has_address() {
    invariant leads_to(next, twins, from, link, jar) and in_a_row <= twins.size

    if jar.has(next) {
      if link.stops_at_solved { break }
      in_a_row = 0
    } else {
      if in_a_row >= most_in_a_row or not solved.has_puzzle_of(next) { break }
      twins.push(next)
      in_a_row += 1
    }

    next.number += link.step
  }

  Route { twins, end: next }
}

pub fn Route.destination(self, diary: Diary) -> Tray {
  @twins.first_where(twin => diary.has_begun(twin)) else @end
}

// The puzzles in a jar. One is baked only when a tray turns up with its cutter, and only once.
type Solved { cutters: Map<Tray, Likeness>, baked: Map<Tray, Likeness> = Map() }
  claim every tray, puzzle in @baked { puzzle == likeness_of(tray.cookies()) }

spec fn Solved.is_of(self, jar: Map<Tray, Keepsake>) -> Bool {
  every tray: Tray {
    @cutters.get(tray) == jar.get(tray).map(cutter => likeness_of_cutter(cutter))
  }
}

fn Solved.new(jar: Map<Tray, Keepsake>) -> Solved {
  claim result.is_of(jar)

  var cutters = Map<Tray, Likeness>()
  for tray, cutter in jar { cutters[tray] = likeness_of_cutter(cutter) }
  Solved { cutters }
}

fn Solved.has_puzzle_of(edit self, tray: Tray) -> Bool {
  claim identical(@cutters, old @cutters)
  claim result == any other, cutter in @cutters { is_twin(tray, other, cutter) }

  if @cutters.is_empty() { return false }
  cookies = tray.cookies()
  (cutter, puzzle) = (likeness_of_cutter(cookies.cutter), likeness_of(cookies))
  for other, its_cutter in @cutters {
    invariant every tried, tried_cutter in @cutters {
      _rest.has(tried) or not is_twin(tray, tried, tried_cutter)
    }

    if its_cutter != cutter { continue }
    if not @baked.has(other) { @baked[other] = likeness_of(other.cookies()) }
    prove is_twin(tray, other, its_cutter) == (@baked[other] == puzzle)
    if @baked[other] == puzzle { return true }
  }

  false
}
