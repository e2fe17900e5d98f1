test "a transfer may take 2^54 ticks, and no more" {
  // This region takes 2^22 frames, and each may take 2^32 ticks.
  (size, buffer_words) = ((1 << 25) - 16, (1 << 32) - 7)
  expect Bounds.new([size], 1, 2, buffer_words).transfers == [1 << 54]
  expect Bounds.new([size + 1], 1, 2, buffer_words) fails TooSlow { node: 0 }
}
