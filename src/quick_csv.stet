// Reads a survey that's written in the usual way, a piece at a time. It gives up on anything else,
// such as spaces around cells, an exponent or any mistake, and leaves that to the CSV library.
part of survey

// What a column holds.
type Role = id | x | y | height | other

const shortest_line = "a,0,0,0\n"

// `read_at` fills a buffer from an offset in the file, unless that ends first, and returns how many
// bytes it read.
pub fn parse_quickly<E>(
  file_size: Size,
  piece_size: Size,
  read_at: fn(Int, edit [u8]) -> Int fails E,
) -> Survey? {
  var reader = QuickReader { file_size }
  var buffer = List.filled(min(file_size + 1, piece_size), u8(0))
  var at = 0
  loop {
    filled = read_at(at, edit buffer)
    at += try reader.add(buffer[..filled], is_last: filled < buffer.size)
    if filled < buffer.size { return reader.finish() }
  }
}

type QuickReader { file_size: Size, roles: List<Role> = [], columns: Columns = Columns {} }

// Reads the piece's whole lines, or all of the file's last piece, and returns how many bytes that
// was. Once it has returned none, the reader is of no more use.
fn QuickReader.add(edit self, piece: [u8], is_last: Bool) -> Size? {
  size: Size = if is_last { piece.size } else { (try piece.find_last('\n')) + 1 }
  var lines = try piece[..size].utf8()
  if @roles.is_empty() {
    (header, body) = lines.cut('\n')
    names = column_names(header.trim_suffix("\r")) catch _ { return none }
    @roles = names.map(name => Role.from_name(name) else :other)
    lines = try body

    // A little is added to the estimate, since growing the lists would copy them.
    estimate = piece.count(byte => byte == '\n') * (@file_size / size + 1) * 9 / 8
    @columns.reserve(min(estimate, @file_size / shortest_line.size))
  }

  if read_lines(lines, @roles, edit @columns) { size } else { none }
}

fn QuickReader.finish(take self) -> Survey? {
  columns = take @columns
  (may_repeat, stand) = parallel.both_complete(
    () => columns.ids.may_repeat(),
    () => Stand(columns.positions, columns.heights),
  )
  if may_repeat { none } else { Survey(columns, stand) }
}

fn column_names(header: Str) -> List<Text> { survey_reader(header).names }

fn Columns.reserve(edit self, trees: Size) {
  @positions.reserve_exact(trees)
  @heights.reserve_exact(trees)
  @ids.ends.reserve_exact(trees)
}

simd fn read_lines(text: Str, roles: [Role], edit columns: Columns) -> Bool {
  var scanner = Scanner { text }
  while scanner.at < text.size {
    if scanner.passes_line_end() { continue }
    (id, position, height) = scanner.row(roles) else return false
    columns.add(id, position, height)
  }

  true
}

type Scanner { text: Str, at: Size = 0 }

inline fn Scanner.row(edit self, roles: [Role]) -> (Str, Point, Height)? {
  var id: Str = "", position = vec2(0.0, 0.0), height: Height = 0
  for column, role in roles {
    if column > 0 and not @passes(',') { return none }
    match role {
      :id => id = try @cell()
      :x => position.x = (try @number()).to_float()
      :y => position.y = (try @number()).to_float()
      :height => height = try (try @number()).to_height()
      :other => _ = try @cell()
    }
  }

  if not @passes_line_end() or not is_on_map(position) { return none }
  if id.is_blank() or id[0] <= ' ' or id[id.size - 1] <= ' ' { return none }
  (id, position, height)
}

inline fn Scanner.passes(edit self, byte: u8) -> Bool {
  if @text.get(@at) != byte { return false }
  @at += 1
  true
}

inline fn Scanner.passes_line_end(edit self) -> Bool {
  if @passes('\n') or @at == @text.size { return true }
  if not @text.bytes[@at..].starts_with("\r\n") { return false }
  @at += 2
  true
}

const unquoted_ends = ascii_set(",\"\r\n")
const quoted_ends = ascii_set("\"\r\n")

inline fn Scanner.cell(edit self) -> Str? {
  is_quoted = @passes('"')
  rest = @text[@at..]
  size = if is_quoted {
    rest.find_in_or_end(quoted_ends)
  } else {
    rest.find_in_or_end(unquoted_ends)
  }

  @at += size
  if is_quoted and not @passes('"') { return none }
  rest[..size]
}

// A number such as -12.50, as its digits and how many of them follow the point.
type Number { is_negative: Bool, digits: Int, places: Size }

const max_digits = 18

inline fn Scanner.number(edit self) -> Number? {
  is_negative = @passes('-')
  var digits: u64 = 0
  whole = @add_digits(edit digits)
  has_point = @passes('.')
  places = if has_point { @add_digits(edit digits) } else { 0 }
  if whole == 0 or (has_point and places == 0) or whole + places > max_digits { return none }
  Number { is_negative, digits: Int(digits), places }
}

// Returns how many there were. If that's too many for the number to hold, it's not used.
inline fn Scanner.add_digits(edit self, edit number: u64) -> Size {
  start = @at
  while @text.get(@at) is some(byte) and byte.is_digit() {
    number = number *% 10 +% u64(byte - '0')
    @at += 1
  }

  @at - start
}

inline fn Number.to_float(self) -> F64 {
  size = F64.from_decimal(@digits, -@places)
  if @is_negative { -size } else { size }
}

inline fn Number.to_height(self) -> Height? {
  if @places > 2 or @is_negative { return Height.of(try to_centimeter(@to_float())) }
  Height.of(Meters.units(try @digits.checked_mul([100, 10, 1][@places])))
}

const max_collisions = 64

// It's true if an id repeats, and also if so many hashes collide that this would be slow.
fn Ids.may_repeat(self) -> Bool {
  bits = u64(2 * @ends.size + 1).bit_width()
  var table = List.filled(1 << bits, u32(0))
  for tree in 0..@ends.size {
    id = @at(tree)
    var hash = u64(id.size)
    for word in id.bytes.chunks(8) {
      hash = (hash.rotate_left(29) ^ word.load_le64_padded()) *% 0x9e37_79b9_7f4a_7c15
    }

    var entry = Int(hash >> (64 - bits)), collisions = 0
    while table[entry] != 0 {
      if @at(table[entry] - 1) == id or collisions == max_collisions { return true }
      (entry, collisions) = ((entry + 1) & (table.size - 1), collisions + 1)
    }

    table[entry] = u32(tree + 1)
  }

  false
}
