test "a tally agrees with counting each bit" (batches: List<[[u32; 2]; batch_size]>) {
  var tally = Tally.new<2>()
  for batch in batches { tally.add(batch) }
  counts = tally.counts()
  for row in 0..2 {
    for bit in 0..32 {
      expect Int(counts[row][bit])
        == batches.sum(batch => batch.count(rows => (rows[row] >> bit) & 1 == 1))
    }
  }
}
