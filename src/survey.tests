import sim

test "columns are found by name, and others are ignored" {
  expect parse("Height, species, ID, X, Y\r\n41.256, Dinizia, a 1, 809500.125, -2e1\r\n").trees()
    == [Tree { id: "a 1", position: vec2(809_500.125, -20.0), height: 41.26 }]
}

test "a survey may have no trees, but needs its header" {
  expect parse("id,x,y,height\n").size() == 0
  expect parse(each("", "id,x,y\n", "a,1,2,30\n")) fails BadHeader {}
}

fn parse_third_line(line: Str) -> Survey { parse("id,x,y,height\na,0,0,30\n{line}\n") }

test "a bad tree is refused with its line" {
  expect parse_third_line(" ,1,1,30") fails BadTree { line: 3, problem: :blank_id }
  expect parse_third_line("a,1,1,30") fails BadTree { line: 3, problem: :repeated_id }
  expect parse_third_line("b,2e9,1,30") fails BadTree { line: 3, problem: :bad_position }
  expect parse_third_line("b,1,-2e9,30") fails BadTree { line: 3, problem: :bad_position }
  expect parse_third_line("b,1,1,-9999") fails BadTree { line: 3, problem: :bad_height }
  expect parse_third_line("b,1,1,1e300") fails BadTree { line: 3, problem: :bad_height }
}

test "a cell that isn't a number is refused" {
  for cell in ["", "NA"] {
    expect parse_third_line("b,{cell},1,30") fails csv.RecordError { line: 3, .. }
  }

  for cell in ["NaN", "inf"] {
    expect parse_third_line("b,{cell},1,30") fails BadTree { line: 3, problem: :bad_position }
    expect parse_third_line("b,1,1,{cell}") fails BadTree { line: 3, problem: :bad_height }
  }
}

fn parse_in_pieces(text: Str, piece_size: Size = 64) -> Survey? {
  parse_quickly(text.size, piece_size, (at, edit buffer) => {
    piece = text.bytes[at..].first_items(buffer.size)
    buffer[..piece.size].copy_from(piece)
    piece.size
  })
}

fn any_cell(column: Str) -> Text {
  if Sim.below(12) == 0 {
    return sim.one_of([
      "",
      " ",
      " a",
      "a\t",
      `""`,
      `"1"`,
      `"a""b"`,
      `a"b`,
      "\"a\nb\"",
      "\r",
      "1.",
      ".5",
      "-",
      "+1",
      "1e2",
      "-0.004",
      "-1",
      "1000000000.01",
      "1234567890123456789012",
      "a,b",
      "7",
    ])
  }

  if column is "id" | "note" {
    return sim.one_of(["{Sim.below(99)}", "é {Sim.below(99)}", "\"a, {Sim.below(99)}\""])
  }

  sim.one_of([
    "0",
    "-0",
    "007",
    "41.2",
    "2.675",
    "0.125",
    "9712000.07",
    "1000000000",
    "{Sim.below(99_999)}.{Sim.below(999_999_999)}",
  ])
}

test "whatever is read quickly is read the same by the CSV library" (_seed: Int) {
  names = sim.one_of([["id", "x", "y", "height"][..], ["height", "note", "y", "x", "id"][..]])
  ending = sim.one_of(["\n", "\r\n", "\n\n"])
  lines = List.filled_by(Sim.below(4), _ => names.map(any_cell).join(","))
  text = names.join(",") + ending + lines.join(ending) + sim.one_of([ending, ""])
  if parse_in_pieces(text) is some(survey) { expect survey == parse(text) }
}

test "a long survey is read quickly in pieces, unless an id repeats" {
  lines = List.filled_by(900, n => "\"tree {n}\",{809_000 + n}.25,-{n}.5,{n % 60}.125\r\n")
  text = "\"ID\",x,y,height\r\n" + lines.join("")
  expect parse_in_pieces(text, each(64, 4096)) == parse(text)
  expect parse_in_pieces(text + lines[17]) is none
}
