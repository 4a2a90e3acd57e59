test "a tally agrees with counting each bit" (
  some_batches: List<[[u32; 2]; batch_size]>,
  repeats: u8,
) {
  batches = some_batches.first_items(9).repeat(repeats % 10)
  var tally = Tally.new<2>()
  for batch in batches { tally.add(batch) }
  counts = tally.counts()
  for row in 0..2 {
    for bit in 0..32 {
      expect Int(counts[row][bit])
        == batches.sum(batch => batch.count(rows => (rows[row] >> bit) & 1 == 1))
    }
  }
}
