// A file with a chunk of odd size before its samples.
pub fn file_of(
  body: [u8],
  tag: u16 = 1,
  bits: u16 = 16,
  channels: u16 = 1,
  padding: u16 = 0,
  rate: u32 = 8000,
  is_extensible: Bool = false,
) -> List<u8> {
  frame = channels * (bits / 8 + padding)
  var file = concat(["RIFF....WAVEfmt "])
  file.put_le32(if is_extensible { 40 } else { 16 })
  file.put_le16(if is_extensible { 0xfffe } else { tag })
  file.put_le16(channels)
  file.put_le32(rate)
  file.put_le32(rate * u32(frame))
  file.put_le16(frame)
  file.put_le16(bits)
  if is_extensible {
    // The size of the rest, the bits that are used, the speakers, and a GUID that has the real tag.
    for field in [u16(22), bits, 4, 0, tag, 0, 0, 0x10, 0x80, 0xaa00, 0x3800, 0x719b] {
      file.put_le16(field)
    }
  }

  file.extend("LIST")
  file.put_le32(3)
  file.extend("abc.data")
  file.put_le32(u32(body.size))
  file + body
}

fn samples_of(file: [u8]) -> List<i16> { read(file).recording.samples }

test "16-bit samples are read exactly, from the first channel" {
  body: List<u8> = [0xff, 0x7f, 0x01, 0x00, 0x00, 0x80, 0x02, 0x00]
  expect samples_of(file_of(body)) == [32_767, 1, -32_768, 2]
  expect samples_of(file_of(body, channels: 2)) == [32_767, -32_768]
}

test "deeper samples keep full scale, and only true zeros become zero" {
  deep: List<u8> = [0xff, 0xff, 0x7f, 0, 0, 0xc0, 1, 0, 0, 0, 0, 0]
  expect samples_of(file_of(deep, bits: 24)) == [32_767, -16_384, 1, 0]
  expect samples_of(file_of([0, 0, 0, 0x80, 0, 0, 0, 0x20], bits: 32)) == [-32_768, 8192]
  expect samples_of(file_of([0, 0, 0, 0x3f, 0, 0, 0x80, 0xbf], tag: 3, bits: 32))
    == [16_384, -32_768]
}

test "a file that's cut short gives the samples that it has" {
  file = file_of([1, 0, 2, 0])
  expect samples_of(file[..file.size - 1]) == [1]
  expect read(file[..each(0..file.size - 4)]) fails Refusal.not_wav
}

test "a header states a length of up to 2,000,000,000 bytes" {
  var file = file_of([])
  file.truncate(file.size - 4)
  claimed: u32 = each(2_000_000_000, 2_000_000_001, 4_294_967_295)
  file.put_le32(claimed)
  file.extend([1, 0])
  expect read(file).file.shortfall?.stated
    == if claimed == 2_000_000_000 { some(1_000_000_000) } else { none }
}

test "other files are refused" {
  expect read(file_of([1, 2], bits: 8)) fails Refusal.unsupported
  expect read(file_of([1, 2], channels: 0)) fails Refusal.not_wav
  expect read(file_of([])) fails Refusal.empty
}

test "damage never causes a panic" (body: List<u8>, changes: List<(u8, u8)>) {
  var file = file_of([0, 0, each(u8(0xc0), u8(0x80)), 0x7f] + body, tag: 3, bits: 32)
  for (at, byte) in changes { file[at % file.size] = byte }
  _ = read(file) catch _ { return }
}

test "a float that isn't a number is damage, and not a sample at full scale" {
  expect read(file_of([0, 0, 0, 0x3f, 0, 0, 0xc0, 0x7f], tag: 3, bits: 32)) fails Refusal.not_wav
}

test "24-bit samples in four bytes each aren't read as if they were in three" {
  body: List<u8> = [0, 0, 0x10, 0, 0, 0, 0x20, 0, 0, 0, 0x30, 0]
  expect read(file_of(body, bits: 24, padding: 1)) fails Refusal.padded
}

type Channels = u16 where 1 <= it <= 8
type Padding = u16 where it <= 2

test "a file of any layout gives its first channel's samples, or is refused if it's padded" (
  first: i16,
  rest: List<i16>,
  encoding: Encoding,
  channels: Channels,
  padding: Padding,
) {
  samples = [first] + rest
  var body = List<u8>()
  for sample in samples {
    if encoding is :float_32 {
      body.put_le32((F32(sample) / 32_768.0).bits())
    } else {
      body.grow_by(encoding.bytes - 2, 0)
      body.put_le16(u16.wrap(sample))
    }

    body.grow_by(channels * (encoding.bytes + padding) - encoding.bytes, 0x55)
  }

  (tag, bits) = (u16(encoding.tag), u16(encoding.bytes * 8))
  file = file_of(body, tag: tag, bits: bits, channels: channels, padding: padding)
  if padding == 0 {
    expect samples_of(file) == samples
  } else {
    expect read(file) fails Refusal.padded
  }
}

test "a file of any layout is cut short just when it has lost part of a whole sample" (
  encoding: Encoding,
  channels: Channels,
  more_samples: u8,
  has_a_stray_byte: Bool,
  lost_bytes: u8,
) {
  (frame, stated) = (channels * encoding.bytes, 1 + Int(more_samples))
  body = List.filled(stated * frame + (if has_a_stray_byte { 1 } else { 0 }), u8(0))
  (tag, bits) = (u16(encoding.tag), u16(encoding.bytes * 8))
  header_size = file_of([]).size
  file = file_of(body, tag: tag, bits: bits, channels: channels) + concat(["LIST...."])
  kept = max(header_size + frame, file.size - lost_bytes)
  opened = read(file[..kept])
  if kept >= header_size + stated * frame {
    expect opened.file.shortfall is none and opened.recording.samples.size == stated
  } else {
    expect opened.file.shortfall
      == some(Shortfall { present: opened.recording.samples.size, stated })
  }
}
