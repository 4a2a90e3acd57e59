// The edges of a polygon, in whole millimeters, where every answer is exact.
import ./surround { Spot }

pub data Edge { from: Spot, to: Spot }

// Each corner begins an edge, and the last joins the first.
pub fn edges_around(corners: [Spot]) -> List<Edge> {
  List.filled_by(corners.size, at => Edge {
    from: corners[at],
    to: corners[(at + 1) % corners.size],
  })
}

// It's positive if the spot is to the left of the edge's line, and zero if it's on that line.
pub fn Edge.side(self, spot: Spot) -> i128 { @from.sweep(@to, spot) }

// Each passes through the other, at a point that's an end of neither.
pub fn Edge.crosses(self, other: Edge) -> Bool { @divides(other) and other.divides(self) }

fn Edge.divides(self, other: Edge) -> Bool { @side(other.from).sign() * @side(other.to).sign() < 0 }
