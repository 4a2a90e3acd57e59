import random

fn spots(corners: [(Int, Int)]) -> List<Spot> { corners.map(((x, y)) => Spot { x, y }) }

test "a concave shape, or one with a corner in a straight side, doesn't touch itself" {
  expect find_contact(spots([(0, 0), (6, 0), (6, 2), (4, 2), (4, 4), (0, 4)])) is none
  expect find_contact(spots([(0, 0), (0, 2), (0, 4), (3, 0)])) is none
}

test "edges are found if they cross, touch or double back" {
  expect find_contact(spots([(0, 0), (4, 0), (0, 4), (4, 4)])) == Contact(1, 3)
  expect find_contact(spots([(0, 0), (4, 0), (4, 4), (2, 0), (0, 4)])) == Contact(0, 3)
  expect find_contact(spots([(0, 0), (4, 0), (2, 2), (4, 4), (0, 4), (2, 2)])) == Contact(2, 5)
  expect find_contact(spots([(0, 0), (2, 0), (4, 0)])) == Contact(1, 2)
}

test "a millimeter of room is enough, however long the edges" {
  far = 1_000_000_000_000
  room = each(0, 1)
  corners = spots([(-far, -far), (far, far), (0, far), (0, room), (-far, 0)])
  expect (find_contact(corners) is none) == (room == 1)
}

fn turn(a: Spot, b: Spot, c: Spot) -> Int {
  ((b.x - a.x) * (c.y - a.y) - (b.y - a.y) * (c.x - a.x)).sign()
}

fn is_on(spot: Spot, a: Spot, b: Spot) -> Bool {
  turn(a, b, spot) == 0 and (a.x - spot.x) * (b.x - spot.x) + (a.y - spot.y) * (b.y - spot.y) <= 0
}

// Says whether two edges cross or touch, other than neighbors at their common corner.
fn plainly_meet(corners: [Spot], first: Int, second: Int) -> Bool {
  (after_first, after_second) = ((first + 1) % corners.size, (second + 1) % corners.size)
  (a, b, c, d) = (corners[first], corners[after_first], corners[second], corners[after_second])
  if after_first == second { return is_on(a, c, d) or is_on(d, a, b) }
  if after_second == first { return is_on(b, c, d) or is_on(c, a, b) }
  (turn(a, b, c) * turn(a, b, d) < 0 and turn(c, d, a) * turn(c, d, b) < 0)
    or is_on(a, c, d)
    or is_on(b, c, d)
    or is_on(c, a, b)
    or is_on(d, a, b)
}

// Returns whether the corners make a good shape.
fn expect_plain_verdict(corners: [Spot]) -> Bool {
  for at, corner in corners {
    if corner == corners[(at + 1) % corners.size] { return false }
  }

  if find_contact(corners) is some(contact) {
    expect contact.first < contact.second and plainly_meet(corners, contact.first, contact.second)
    return false
  }

  for second in 0..corners.size {
    for first in 0..second { expect not plainly_meet(corners, first, second) }
  }

  true
}

test "every shape of up to five corners on a grid of nine is judged as the plain version does" {
  count = each(3..=5)
  for code in 0..9.pow(count) {
    digits = List.filled_by(count, at => code / 9.pow(at) % 9)
    _ = expect_plain_verdict(spots(digits.map(digit => (digit % 3, digit / 3))))
  }
}

// Most large shapes touch themselves in many places, so this grows one that doesn't.
test "a winding shape with one more corner is judged as the plain version does" (seed: Int) {
  var rng = random.new(seed), corners = spots([(0, 0), (3, 0), (0, 3)])
  width = 4 + rng.below(12)
  for _ in 0..300 {
    var tried = copy corners
    tried.insert(rng.below(corners.size), Spot { x: rng.below(width), y: rng.below(width) })
    if expect_plain_verdict(tried) { corners = tried }
  }
}
