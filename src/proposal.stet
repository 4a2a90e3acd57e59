// What the triangles and the pivots both hand on to be refined.
import ./geometry { Alignment, Point }

// The alignment is only accurate near `anchor`, a place on the later map. Its support is the number
// of trees around there that it lays on a tree of the other survey.
pub data Proposal { alignment: Alignment, anchor: Point, support: Int }

// Turns a proposal that moves the earlier survey into one that moves the later.
pub fn Proposal.reversed(self) -> Proposal {
  Proposal { ..self, alignment: @alignment.inverse(), anchor: @alignment.apply(@anchor) }
}
