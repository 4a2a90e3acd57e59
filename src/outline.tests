const triangle = "shape,kind,x,y\nplot,area,0,0\nplot,area,40,0\nplot,area,0,40\n"

test "columns are found by name, and a shape's rows needn't be adjacent" {
  text = "Y, note, X, Kind, SHAPE\r\n0,, 0, area, a 1\r\n1,, 1, hole, b\r\n0,, 4e1, area, a 1\r\n"
    + "2,, 1, hole, b\r\n40.25, stake, 0, area, a 1\r\n1,, 2, hole, b\r\n"
  expect parse(text).shapes == [
    Shape { kind: :area, corners: [vec2(0.0, 0.0), vec2(40.0, 0.0), vec2(0.0, 40.25)] },
    Shape { kind: :hole, corners: [vec2(1.0, 1.0), vec2(1.0, 2.0), vec2(2.0, 1.0)] },
  ]
}

test "a corner that repeats the one before it, or a last one that repeats the first, is ignored" {
  repeats = each(
    "plot,area,0,40\n",
    "plot,area,0.0004,40\n",
    "plot,area,0,0\n",
    "plot,area,0,40\nplot,area,0,0\nplot,area,-0,0\n",
  )
  expect parse(triangle + repeats) == parse(triangle)
}

test "an outline needs its columns and an area" {
  expect parse(each("", "shape,x,y\n", "plot,area,1,2\n")) fails BadOutline.bad_header
  expect parse(each("shape,kind,x,y,X\n", "plot,area,0,0\n")) fails csv.ParseError { line: 1, .. }
  expect parse(each("shape,kind,x,y\n", triangle.replace("area", "hole"))) fails BadOutline.no_area
}

test "a bad row is refused with its line" {
  expect parse(triangle + each(",area,1,1", " ,area,1,1")) fails BadOutline.blank_name(5)
  expect parse(triangle + "b,{each("", "cloud", "Hole")},1,1") fails BadOutline.unknown_kind(5)
  expect parse(triangle + "plot,hole,1,1") fails BadOutline.both_kinds(5, "plot")
}

test "a number is refused as a survey's is" {
  expect parse(triangle + "b,hole,{each("", "NA")},1") fails csv.RecordError { line: 5, .. }
  for cell in ["NaN", "inf", "-2e9"] {
    expect parse(triangle + "b,hole,{cell},1") fails BadOutline.bad_position(5)
    expect parse(triangle + "b,hole,1,{cell}") fails BadOutline.bad_position(5)
  }
}

test "a shape needs three corners that aren't repeats" {
  rows = each("b,hole,1,1\n", "b,hole,1,1\nb,hole,2,1\n", "b,hole,1,1\nb,hole,2,1\nb,hole,1,1\n")
  expect parse(triangle + rows) fails BadOutline.too_few_corners("b")
}

test "edges that cross are refused with the lines that they begin at" {
  expect parse(triangle + "plot,area,0,40\nplot,area,40,40\n") fails BadOutline.touches_itself(
    "plot",
    3,
    6,
  )
}

test "shapes may cross each other" {
  expect parse(triangle + "b,area,-9,9\nb,area,50,9\nb,area,0,0\n").shapes.size == 2
}
