// Counts how many bitmaps have each bit set, for all of the bits at once.

pub const batch_size = 8
const digits = 32

// `planes[d]` holds binary digit d of every count. The carries out of the first three wait in
// `eights`, until there's a batch of those too.
pub unique type Tally<n> {
  planes: [[u32; n]; digits] = [[0; n]; digits],
  eights: [[u32; n]; batch_size] = [[0; n]; batch_size],
  batches: Size = 0,
}

pub fn Tally.new<n>() -> Tally<n> { Tally {} }

// Adds three bits, and returns the carry and the sum.
inline fn add_bits(a: u32, b: u32, c: u32) -> (u32, u32) { ((a & b) | (c & (a ^ b)), a ^ b ^ c) }

// Adds a batch to three digits, and returns the carries.
inline fn add_batch<n>(edit planes: [[u32; n]], batch: [[u32; n]; batch_size]) -> [u32; n] {
  var carries = [u32(0); n]
  for row in 0..n {
    (twos_a, ones_a) = add_bits(planes[0][row], batch[0][row], batch[1][row])
    (twos_b, ones_b) = add_bits(ones_a, batch[2][row], batch[3][row])
    (twos_c, ones_c) = add_bits(ones_b, batch[4][row], batch[5][row])
    (twos_d, ones) = add_bits(ones_c, batch[6][row], batch[7][row])
    (fours_a, some_twos) = add_bits(planes[1][row], twos_a, twos_b)
    (fours_b, twos) = add_bits(some_twos, twos_c, twos_d)
    (eights, fours) = add_bits(planes[2][row], fours_a, fours_b)
    (planes[0][row], planes[1][row], planes[2][row]) = (ones, twos, fours)
    carries[row] = eights
  }

  carries
}

pub inline fn Tally.add<n>(edit self, batch: [[u32; n]; batch_size]) {
  @eights[@batches % batch_size] = add_batch(edit @planes[..3], batch)
  @batches += 1
  if @batches % batch_size == 0 { @add_eights() }
}

inline fn Tally.add_eights<n>(edit self) {
  var carries = add_batch(edit @planes[3..6], @eights)
  for digit in 6..@digits_used() {
    edit plane = @planes[digit]
    for row in 0..n {
      (plane[row], carries[row]) = (plane[row] ^ carries[row], plane[row] & carries[row])
    }
  }
}

inline fn Tally.digits_used<n>(self) -> Size { u64(@batches * batch_size).bit_width() }

// Returns the counts by row, and then by bit.
pub inline fn Tally.counts<n>(take self) -> [[u32; 32]; n] {
  @eights[@batches % batch_size..].fill([0; n])
  @add_eights()

  var counts = [[u32(0); 32]; n]
  for digit, plane in @planes[..@digits_used()] {
    for row in 0..n {
      for bit in 0..32 { counts[row][bit] |= ((plane[row] >> bit) & 1) << digit }
    }
  }

  counts
}
