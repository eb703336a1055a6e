expect adler32("Wikipedia") == 0x11e6_0398

test "only the last block is marked as the last" {
  stream = stored_in_zlib(List.filled(2 * max_block_bytes, u8(7)))
  expect stream[2..7] == [0, 0xff, 0xff, 0, 0]
  expect stream[7 + max_block_bytes..][..5] == [1, 0xff, 0xff, 0, 0]
  expect stream.size == 2 + 2 * (5 + max_block_bytes) + 4
}

test "a PNG has its size near the start, and the standard ending" {
  file = encode(render.blend([], [], 16))
  expect file.be32(16) == 16 and file.be32(20) == 9
  expect file.last_items(8) == ['I', 'E', 'N', 'D', 0xae, 0x42, 0x60, 0x82]
}
