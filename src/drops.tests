import vectors { vec2 }
import ./geometry { Alignment }
import ./legacy { Pair }
import ./survey { Meters, Survey, Tree }

fn trees_of(heights: [Height]) -> Survey {
  Survey.of(heights.map(height => Tree { id: "{height}", position: vec2(0.0, 0.0), height }))
}

test "only the pairs that dropped far are taken out of a fit" {
  (earlier, later) = (trees_of([30, 40, 20]), trees_of([35, 25, 34.99]))
  pairs: List<Pair> = [
    Pair { earlier: 0, later: 1 },
    Pair { earlier: 1, later: 2 },
    Pair { earlier: 2, later: 0 },
  ]
  fit = Fit { alignment: Alignment(0.1, vec2(1.0, 0.0)), pairs }
  expect without_far_drops(Surveys { earlier, later, max_distance: 2.0 }, fit, 5.0)
    == Fit { ..fit, pairs: [pairs[0], pairs[2]] }
}

// Reads the limit from its text, as the command does.
fn is_far_at(before: Height, after: Height, max_drop: Str) -> Bool {
  is_far(before, after, max_drop.to_float() else panic("it's a number"))
}

test "a drop is far only past the limit, at each centimeter of small drops and of huge ones" {
  (lowest, after) = (each(1, 99_999_980_000), Meters.units(each(0, 2875)))
  for centimeters in lowest..lowest + 10_000 {
    drop = Meters.units(centimeters)
    expect not is_far_at(after + drop, after, "{drop}")
    expect is_far_at(after + drop + 0.01, after, "{drop}")
    expect is_far_at(after + drop + 0.01, after, "{drop}9999")
  }
}

test "the limit isn't rounded" {
  expect is_far_at(33.10, 28.75, each("4.345", "4.3499999", "4.34999999999999"))
  expect not is_far_at(33.10, 28.75, "4.35000000000001")
}

test "at the ends of the limit's range, every drop is far or none is, and a gain never is" {
  expect is_far(30.01, 30, 0.001) and not is_far(1_000_000_000, 0, 1e9)
  expect not is_far(30, 30, 0.001) and not is_far(0, 1_000_000_000, 0.001)
}
