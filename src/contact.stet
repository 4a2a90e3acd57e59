// Finds where a polygon runs into itself, without trying every pair of edges. A line sweeps east
// over the corners, as Shamos and Hoey's does. Two edges can't cross before they've been next to
// each other on that line, and two that only touch do so at a corner.
import ./edge { Edge }
import ./spot { Spot }

// Two edges that cross or touch, each by the index of the corner that it begins at.
pub data Contact { first: Size, second: Size }

fn Contact.new(a: Size, b: Size) -> Contact { Contact { first: min(a, b), second: max(a, b) } }

// Of two corners with the same x, the line reaches the southern one first.
fn order(spot: Spot) -> (Int, Int) { (spot.x, spot.y) }

// Neighbors may meet at their common corner. No corner may repeat the one before it.
pub fn find_contact(corners: [Spot]) -> Contact? {
  require corners.size >= 3

  var queue = List.filled_by(corners.size, at => Size(at))
  queue.sort_by(corner => order(corners[corner]))
  for at in 1..queue.size {
    if corners[queue[at - 1]] == corners[queue[at]] { return Contact(queue[at - 1], queue[at]) }
  }

  var sweep = Sweep { edges: edge.edges_around(corners).map(eastward) }
  for corner in queue {
    if sweep.pass(corner, corners[corner]) is some(contact) { return contact }
  }

  none
}

fn eastward(edge: Edge) -> Edge {
  if order(edge.from) < order(edge.to) { edge } else { Edge { from: edge.to, to: edge.from } }
}

type Sweep {
  edges: List<Edge>,     // each runs the way that the line moves
  cut: List<Size> = [],  // the edges that the line cuts, from south to north
}

fn Sweep.pass(edit self, corner: Size, spot: Spot) -> Contact? {
  at = @cut.partition_point(index => @edges[index].side(spot) > 0)
  while @cut.get(at) is some(index) and @edges[index].side(spot) == 0 {
    if @edges[index].to != spot { return Contact(index, corner) }
    _ = @cut.remove(at)
  }

  // The corner's own two edges go in with the southern one first.
  var own = [corner, (corner + @edges.size - 1) % @edges.size], end = at
  if @edges[own[0]].side(@edges[own[1]].to) < 0 { own.reverse() }
  for index in own {
    if @edges[index].from == spot {
      @cut.insert(end, index)
      end += 1
    }
  }

  @crossing_before(at) else @crossing_before(end)
}

fn Sweep.crossing_before(self, at: Size) -> Contact? {
  (south, north) = (try @cut.get(at - 1), try @cut.get(at))
  if @edges[south].crosses(@edges[north]) { Contact(south, north) } else { none }
}
