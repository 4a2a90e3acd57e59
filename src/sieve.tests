type Length = Int where 0 <= it <= 12

fn sides_of(lengths: [Length; 3]) -> Sides { [F64(lengths[0]), F64(lengths[1]), F64(lengths[2])] }

test "the sieve passes the shapes that are within the tolerance" (
  first: [Length; 3],
  others: List<[Length; 3]>,
  wanted: [Length; 3],
) {
  shapes = List.filled(60, sides_of(first)) + others.first_items(500).map(sides_of)
  sides = sides_of(wanted)
  var passed = List<Size>()
  Sieve(shapes, 4.0).each_like(sides, shape => passed.push(shape))
  expect passed == List.filled_by(shapes.size, at => Size(at)).filter(at => {
    [0, 1, 2].all(side => (shapes[at][side] - sides[side]).abs() <= 4.0)
  })
}
