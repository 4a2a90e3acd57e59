// Writes the cells of the table, into a buffer that's reused.
import csv
import ./survey { Meters, to_centimeter }

pub inline fn rounded(meters: F64) -> Meters {
  to_centimeter(meters) else panic("an aligned tree is never far from the surveys")
}

// Numbers are stored a word at a time, so the buffer is kept longer than its text.
pub type TableText {
  buffer: List<u8> = [],
  size: Size = 0,
  // Cores fill neighbors in a list, and take twice as long if those share a cache line.
  _padding: [u8; 96] = [0; 96],
}
  claim @size <= @buffer.size

pub spec fn TableText.written(self) -> [u8] { @buffer[..@size] }

// A number as a Decimal prints it.
pub spec fn number_cell(centimeters: Int) -> [u8] {
  opaque

  fixed_point_text(centimeters, 2)
}

// A text as CSV has it, in quotes if it needs them.
pub spec fn text_cell(text: [u8]) -> [u8] {
  opaque

  csv.format_cell(text, false, ',')
}

pub fn TableText.new() -> TableText { TableText {} }

pub fn TableText.bytes(self) -> [u8] { @buffer[..@size] }

pub fn TableText.clear(edit self) { @size = 0 }

// A status, six numbers and their commas are shorter than this.
const max_row_without_ids = 200

// An id may be quoted, with each of its quotes doubled.
pub inline fn TableText.make_room_for_row(edit self, id_bytes: Size) {
  claim @written() == (old self).written()

  needed = @size + max_row_without_ids + 2 * id_bytes
  if @buffer.size < needed { @buffer.grow_to(needed + 4096, 0) }
}

pub inline fn TableText.add(edit self, text: [u8]) {
  claim @written() == (old self).written() + text

  @buffer[@size..@size + text.size].copy_from(text)
  @size += text.size
}

const never_quoted = ascii_set_where(c => c > ' ' and c != ',' and c != '"' and c != 0x7f)

pub fn needs_no_quotes(text: Str) -> Bool {
  claim result == is_plain(text)

  text.skip(0, never_quoted) == text.size
}

pub spec fn is_plain(text: [u8]) -> Bool {
  every byte in text { ' ' < byte < 0x7f and byte != ',' and byte != '"' }
}

pub fn TableText.add_any_text(edit self, text: Str) {
  claim @written() == (old self).written() + text_cell(text)

  var writer = csv.Writer.for_programs(',', line_ending: :lf)
  writer.write_row(["", text])
  row = writer.take_text()
  @add(row[1..row.size - 1])
}

// The three digits of each number under 1000, in the order that they're stored.
const digits: List<u32> = List.filled_by(1000, n => u32(n.zero_pad(3).bytes.load_le64_padded()))

// Adds a number and then the byte that ends its cell.
pub inline fn TableText.add_meters(edit self, meters: Meters, end: u8) {
  claim @written() == (old self).written() + number_cell(meters.units) + [end]

  (whole, cents) = (meters.units.abs() / 100, meters.units.abs() % 100)
  if whole >= 1_000_000_000 {
    @add(meters.text())
    @add([end])
    return
  }

  edit out = @buffer[@size..@size + 16]
  out[0] = '-'
  at = put_whole(edit out, Int(meters.units < 0), whole)
  @size += put_cents(edit out, at, cents, end)
}

// Each of these writes at `at`, may overwrite what comes later, and returns where its text ends.
inline fn put_whole(edit out: [u8], at: Size, whole: Int) -> Size {
  proved require 0 <= whole < 1_000_000_000
  claim at <= result <= out.size and out[..result] == (old out)[..at] + decimal(whole)

  if whole < 1000 { return put_first_digits(edit out, at, whole) }

  proof last_three_digits(whole)
  thousands_end = if whole < 1_000_000 {
    put_first_digits(edit out, at, whole / 1000)
  } else {
    millions_end = put_first_digits(edit out, at, whole / 1_000_000)
    put_three_digits(edit out, millions_end, whole / 1000 % 1000)
  }

  put_three_digits(edit out, thousands_end, whole % 1000)
}

inline fn put_first_digits(edit out: [u8], at: Size, number: Int) -> Size {
  proved require 0 <= number < 1000
  claim at <= result <= out.size and out[..result] == (old out)[..at] + decimal(number)

  proof table_has_digits(number)
  zeros = Int(number < 100) + Int(number < 10)
  out.store_le32(at, digits[number] >> (8 * zeros))
  at + 3 - zeros
}

inline fn put_three_digits(edit out: [u8], at: Size, number: Int) -> Size {
  proved require 0 <= number < 1000
  claim at <= result <= out.size and out[..result] == (old out)[..at] + three_digits(number)

  proof table_has_digits(number)
  out.store_le32(at, digits[number])
  at + 3
}

inline fn put_cents(edit out: [u8], at: Size, cents: Int, end: u8) -> Size {
  proved require 0 <= cents < 100
  claim at <= result <= out.size
    and out[..result] == (old out)[..at] + "." + zero_padded(cents, 2) + [end]

  proof table_has_digits(cents)
  out.store_le32(at, (digits[cents] & 0xff_ff00) | '.' | (u32(end) << 24))
  at + 4
}

spec fn three_digits(number: Int) -> [u8] {
  require 0 <= number < 1000

  [u8(48 + number / 100), u8(48 + number / 10 % 10), u8(48 + number % 10)]
}

proof fn last_three_digits(number: Int) {
  require number >= 1000
  claim decimal(number) == decimal(number / 1000) + three_digits(number % 1000)
}

fn packed_digits(number: Int) -> Int {
  0x30_3030 + number / 100 + number / 10 % 10 * 0x100 + number % 10 * 0x1_0000
}

const is_table_right: Bool = digits.size == 1000
  and every number in 0..1000 { digits[number] == packed_digits(number) }

proof fn table_has_digits(number: Int) {
  require 0 <= number < 1000
  claim digits[number] == packed_digits(number)

  prove is_table_right
}
