// The fused sheet of cookies, which is all that the player is given.
import ./grid { Edge, Square }

pub type Topping = plain | chip | cherry

// A seam is a border between two cookies that the setter has revealed.
pub data Slab { toppings: Map<Square, Topping>, seams: List<Edge> = [] }

pub fn Slab.has(self, square: Square) -> Bool { @toppings.has(square) }

pub fn Slab.squares(self) -> List<Square> { @toppings.keys() }

pub fn Slab.chips(self) -> List<Square> {
  claim every square: Square { result.has(square) == (@toppings.get(square) == :chip) }

  @squares().filter(square => @toppings.get(square) == :chip)
}

pub spec fn is_inner(edge: Edge, slab: Slab) -> Bool {
  (across, down) = (edge.second.x - edge.first.x, edge.second.y - edge.first.y)
  slab.has(edge.first)
    and slab.has(edge.second)
    and (across == 1 and down == 0 or across == 0 and down == 1)
}

// The edges that have dough on both sides, which are the ones that can be cut.
pub fn Slab.inner_edges(self) -> List<Edge> {
  claim every edge: Edge { result.has(edge) == is_inner(edge, self) }

  var edges = List<Edge>()
  for square, _ in @toppings {
    invariant every edge: Edge {
      edges.has(edge) == (is_inner(edge, self) and not _rest.has(edge.first))
    }

    for next in [square.step(:right), square.step(:down)] {
      if @has(next) { edges.push(Edge.between(square, next)) }
    }
  }

  edges
}

pub fn Slab.can_cut(self, edge: Edge) -> Bool {
  @has(edge.first) and @has(edge.second) and not @seams.has(edge)
}

// Each cookie has one chip, so this gives away nothing that the player couldn't count.
pub fn Slab.cookie_size(self) -> Int {
  claim result == squares_per_chip(self)

  @toppings.size / @toppings.count((_, topping) => topping == :chip)
}

pub spec fn squares_per_chip(slab: Slab) -> Int {
  slab.toppings.size / max(1, slab.toppings.count((_, topping) => topping == :chip))
}
