test "columns are found by name, and others are ignored" {
  expect parse("Height, species, ID, X, Y\r\n41.256, Dinizia, a 1, 809500.125, -2e1\r\n").trees()
    == [Tree { id: "a 1", position: vec2(809_500.125, -20.0), height: 41.26 }]
}

test "a survey may have no trees, but needs its header" {
  expect parse("id,x,y,height\n").size() == 0
  expect parse(each("", "id,x,y\n", "a,1,2,30\n")) fails BadHeader {}
}

fn parse_third_line(line: Str) -> Survey { parse("id,x,y,height\na,0,0,30\n{line}\n") }

test "a bad tree is refused with its line" {
  expect parse_third_line(" ,1,1,30") fails BadTree { line: 3, problem: :blank_id }
  expect parse_third_line("a,1,1,30") fails BadTree { line: 3, problem: :repeated_id }
  expect parse_third_line("b,2e9,1,30") fails BadTree { line: 3, problem: :bad_position }
  expect parse_third_line("b,1,-2e9,30") fails BadTree { line: 3, problem: :bad_position }
  expect parse_third_line("b,1,1,-9999") fails BadTree { line: 3, problem: :bad_height }
  expect parse_third_line("b,1,1,1e300") fails BadTree { line: 3, problem: :bad_height }
}

test "a cell that isn't a number is refused" {
  for cell in ["", "NA"] {
    expect parse_third_line("b,{cell},1,30") fails csv.RecordError { line: 3, .. }
  }

  for cell in ["NaN", "inf"] {
    expect parse_third_line("b,{cell},1,30") fails BadTree { line: 3, problem: :bad_position }
    expect parse_third_line("b,1,1,{cell}") fails BadTree { line: 3, problem: :bad_height }
  }
}
