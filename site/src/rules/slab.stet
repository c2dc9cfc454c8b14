// The fused sheet of cookies, which is all that the player is given.
import ./grid { Edge, Square }

pub type Topping = plain | chip | cherry

// A seam is a border between two cookies that the setter has revealed.
pub data Slab { toppings: Map<Square, Topping>, seams: List<Edge> = [] }

pub fn Slab.has(self, square: Square) -> Bool { @toppings.has(square) }

pub fn Slab.squares(self) -> List<Square> { @toppings.keys() }

pub fn Slab.chips(self) -> List<Square> {
  @squares().filter(square => @toppings.get(square) == :chip)
}

// The edges that have dough on both sides, which are the ones that can be cut.
pub fn Slab.inner_edges(self) -> List<Edge> {
  var edges = List<Edge>()
  for square, _ in @toppings {
    for next in [square.step(:right), square.step(:down)] {
      if @has(next) { edges.push(Edge.between(square, next)) }
    }
  }

  edges
}

pub fn Slab.can_cut(self, edge: Edge) -> Bool {
  @has(edge.first) and @has(edge.second) and not @seams.has(edge)
}

// Each cookie has one chip, so this gives away nothing that the player couldn't count.
pub fn Slab.cookie_size(self) -> Int {
  @toppings.size / @toppings.count((_, topping) => topping == :chip)
}
