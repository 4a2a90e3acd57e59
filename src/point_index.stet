// Finds the points that are near a place, with a k-d tree. Cells are quicker, but the order in
// which this meets points is what breaks ties, so changing that order changes answers.
import ./geometry { Point, distance_squared }

type Entry { point: Point, index: Size }

// The tree is implicit: a slice's middle entry splits the rest, by x and by y in turn.
pub type PointIndex { entries: List<Entry> }

spec fn are_from(entries: [Entry], points: [Point]) -> Bool {
  every entry in entries {
    entry.index < points.size and identical(entry.point, points[entry.index])
  }
}

pub spec fn PointIndex.is_made_from(self, points: [Point]) -> Bool { are_from(@entries, points) }

table Axis | next: Axis {
  x        | :y
  y        | :x
}

fn Axis.coordinate(self, point: Point) -> F64 {
  if self is :x { point.x } else { point.y }
}

pub fn PointIndex.new(points: [Point]) -> PointIndex {
  claim result.is_made_from(points)

  var entries = List.filled_by(points.size, index => Entry { point: points[index], index })
  arrange(edit entries, :x)
  PointIndex { entries }
}

fn arrange(edit entries: [Entry], axis: Axis) {
  claim is_permutation(entries, old entries)

  if entries.size <= 1 { return }
  entries.sort_by(entry => axis.coordinate(entry.point))
  middle = entries.size / 2
  arrange(edit entries[..middle], axis.next)
  arrange(edit entries[middle + 1..], axis.next)
}

type Split { middle: Entry, near: [Entry], far: [Entry], distance_to_far: F64 }

fn split(entries: [Entry], axis: Axis, center: Point) -> Split? {
  at = entries.size / 2
  middle = try entries.get(at)
  offset = axis.coordinate(center) - axis.coordinate(middle.point)
  (low, high) = (entries[..at], entries[at + 1..])
  (near, far) = if offset < 0.0 { (low, high) } else { (high, low) }
  Split { middle, near, far, distance_to_far: offset.abs() }
}

// Returns the indexes of the points that are at most `radius` from `center`.
pub fn PointIndex.in_circle(self, center: Point, radius: F64) -> List<Size> {
  claim every points: List<Point> {
    if @is_made_from(points) {
      every index in result {
        index < points.size and distance_squared(points[index], center) <= radius * radius
      }
    }
  }

  var found = List<Size>()
  add_in_circle(@entries, :x, center, radius, edit found)
  found
}

fn add_in_circle(entries: [Entry], axis: Axis, center: Point, radius: F64, edit found: List<Size>) {
  claim every index in found {
    (old found).has(index) or any entry in entries {
      entry.index == index and distance_squared(entry.point, center) <= radius * radius
    }
  }

  halves = split(entries, axis, center) else return
  if distance_squared(halves.middle.point, center) <= radius * radius {
    found.push(halves.middle.index)
  }

  add_in_circle(halves.near, axis.next, center, radius, edit found)
  if halves.distance_to_far <= radius {
    add_in_circle(halves.far, axis.next, center, radius, edit found)
  }
}

// The closest points so far, in order, each as its squared distance and its index.
type Closest { center: Point, count: Size, found: List<(F64, Size)> = [] } where count > 0

// Returns the indexes of the `count` points that are nearest to `center`, nearest first.
pub fn PointIndex.nearest(self, center: Point, count: Size) -> List<Size> {
  require count > 0

  var closest = Closest { center, count }
  closest.search(@entries, :x)
  closest.found.map(((_, index)) => index)
}

fn Closest.has_room_for(self, squared: F64) -> Bool {
  @found.size < @count or squared < @found[@count - 1].0
}

fn Closest.search(edit self, entries: [Entry], axis: Axis) {
  halves = split(entries, axis, @center) else return
  @search(halves.near, axis.next)

  squared = distance_squared(halves.middle.point, @center)
  if @has_room_for(squared) {
    at = @found.partition_point(((other, _)) => other <= squared)
    @found.insert(at, (squared, halves.middle.index))
    @found.truncate(@count)
  }

  if @has_room_for(halves.distance_to_far.powi(2)) { @search(halves.far, axis.next) }
}
