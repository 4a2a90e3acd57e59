// Writes the cells of the table, into a buffer that's reused.
import csv
import ./survey { Meters, to_centimeter }

pub inline fn rounded(meters: F64) -> Meters {
  to_centimeter(meters) else panic("an aligned tree is never far from the surveys")
}

// Numbers are stored a word at a time, so the buffer is kept longer than its text.
pub type TableText { buffer: List<u8> = [], size: Size = 0 }

pub fn TableText.new() -> TableText { TableText {} }

pub fn TableText.bytes(self) -> [u8] { @buffer[..@size] }

pub fn TableText.clear(edit self) { @size = 0 }

// A status, six numbers and their commas are shorter than this.
const max_row_without_ids = 200

// An id may be quoted, with each of its quotes doubled.
pub inline fn TableText.make_room_for_row(edit self, id_bytes: Size) {
  needed = @size + max_row_without_ids + 2 * id_bytes
  if @buffer.size < needed { @buffer.grow_to(needed + 4096, 0) }
}

pub inline fn TableText.add(edit self, text: [u8]) {
  @buffer[@size..@size + text.size].copy_from(text)
  @size += text.size
}

const never_quoted = ascii_set_where(c => c > ' ' and c != ',' and c != '"' and c != 0x7f)

pub fn needs_no_quotes(text: Str) -> Bool { text.skip(0, never_quoted) == text.size }

pub fn TableText.add_any_text(edit self, text: Str) {
  var writer = csv.Writer.for_programs(',', line_ending: :lf)
  writer.write_row(["", text])
  row = writer.take_text()
  @add(row[1..row.size - 1])
}

// The three digits of each number under 1000, in the order that they're stored.
const digits: List<u32> = List.filled_by(1000, n => u32(n.zero_pad(3).bytes.load_le64_padded()))

// Adds a number and then the byte that ends its cell.
pub inline fn TableText.add_meters(edit self, meters: Meters, end: u8) {
  (whole, cents) = (meters.units.abs() / 100, meters.units.abs() % 100)
  if whole >= 1_000_000_000 {
    @add("{meters}{Char(end)}")
    return
  }

  edit out = @buffer[@size..@size + 16]
  out[0] = '-'
  var at = Int(meters.units < 0)
  if whole < 1000 {
    at = put_first_digits(edit out, at, whole)
  } else {
    if whole < 1_000_000 {
      at = put_first_digits(edit out, at, whole / 1000)
    } else {
      at = put_first_digits(edit out, at, whole / 1_000_000)
      out.store_le32(at, digits[whole / 1000 % 1000])
      at += 3
    }

    out.store_le32(at, digits[whole % 1000])
    at += 3
  }

  out.store_le32(at, (digits[cents] & 0xff_ff00) | '.' | (u32(end) << 24))
  @size += at + 4
}

inline fn put_first_digits(edit out: [u8], at: Int, number: Int) -> Int {
  zeros = Int(number < 100) + Int(number < 10)
  out.store_le32(at, digits[number] >> (8 * zeros))
  at + 3 - zeros
}
