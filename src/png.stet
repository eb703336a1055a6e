// Encodes a picture as an uncompressed PNG, which is what an SVG needs in order to hold it.
import crc
import ./render { Picture }

pub fn encode(picture: Picture) -> List<u8> {
  var rows = List<u8>()
  for row in picture.pixels.chunks(picture.width) {
    rows.push(0)  // The row isn't filtered.
    for pixel in row { rows.extend([pixel.red(), pixel.green(), pixel.blue()]) }
  }

  var header = List<u8>()
  header.put_be32(u32(picture.width))
  header.put_be32(u32(picture.height()))
  header.extend([8, 2, 0, 0, 0])  // 8 bits for each of red, green and blue, and no interlacing.

  var file: List<u8> = [0x89, 'P', 'N', 'G', '\r', '\n', 0x1a, '\n']
  add_chunk(edit file, "IHDR", header)
  add_chunk(edit file, "IDAT", stored_in_zlib(rows))
  add_chunk(edit file, "IEND", [])
  file
}

fn add_chunk(edit file: List<u8>, kind: Str, contents: [u8]) {
  file.put_be32(u32(contents.size))
  file.extend(kind)
  file.extend(contents)
  file.put_be32(crc.crc32(crc.crc32(0, kind), contents))
}

const max_block_bytes = 65_535

fn stored_in_zlib(bytes: [u8]) -> List<u8> {
  var stream: List<u8> = [0x78, 0x01]
  for start in 0..bytes.size by max_block_bytes {
    block = bytes[start..].first_items(max_block_bytes)
    stream.push(if start + block.size == bytes.size { 1 } else { 0 })
    stream.put_le16(u16(block.size))
    stream.put_le16(~u16(block.size))
    stream.extend(block)
  }

  stream.put_be32(adler32(bytes))
  stream
}

fn adler32(bytes: [u8]) -> u32 {
  var low = 1, high = 0
  for byte in bytes {
    low = (low + byte) % 65_521
    high = (high + low) % 65_521
  }

  u32(high * 65_536 + low)
}
