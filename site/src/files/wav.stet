// Reads an uncompressed WAV file. The browser's own decoder would resample it, which rounds off
// flat tops and moves every sample.
import cursor
import ../audio/recording { Fraction, Rate, Recording, from_fraction }
import ./facts { FileFacts, Shortfall }

pub table Refusal | reason: Str {
  not_wav         | "It isn’t a WAV file, or it’s damaged."
  unsupported     | "It has to be 16, 24 or 32-bit, and from 8,000 to 192,000 Hz."
  padded          | "Its samples have padding between them. Save it again as a plain WAV."
  empty           | "It has no samples."
}

table Encoding | tag: Int | bytes: Size {
  whole_16     | 1        | 2
  whole_24     | 1        | 3
  whole_32     | 1        | 4
  float_32     | 3        | 4
}

// With this tag, the real one comes later in the format's chunk.
const extensible_tag = 0xfffe

// A recorder that streams can't know how many bytes of samples will follow, and writes more than
// this.
const longest_stated_bytes = 2_000_000_000

data Format { encoding: Encoding, channels: Size, rate: Rate }

data Chunk { bytes: [u8], stated_size: Size }

// Only the first channel is read, since mixing channels would hide clipping in one of them.
pub data Opened { recording: Recording, file: FileFacts }

pub fn read(file: [u8]) -> Opened {
  if not (file.size >= 12 and file.starts_with("RIFF") and file[8..].starts_with("WAVE")) {
    fail Refusal.not_wav
  }

  format = read_format(chunk(file, "fmt ").bytes) catch cursor.Error(_) { fail Refusal.not_wav }
  body = chunk(file, "data")
  frame = format.channels * format.encoding.bytes
  if body.bytes.size < frame { fail Refusal.empty }
  (present, stated) = (body.bytes.size / frame, body.stated_size / frame)
  is_cut_short = present < stated and body.stated_size <= longest_stated_bytes
  samples = List.filled_by(present, i => sample_at(body.bytes, i * frame, format.encoding))
  Opened {
    recording: Recording(format.rate, samples),
    file: FileFacts {
      channels: format.channels,
      shortfall: if is_cut_short { Shortfall { present, stated } } else { none },
    },
  }
}

// A recorder that was interrupted leaves a chunk shorter than it says, so this gives what's there.
fn chunk(file: [u8], name: Literal) -> Chunk {
  var at = 12
  while file.le32(at + 4) is some(size) {
    end = min(file.size, at + 8 + size)
    if file[at..].starts_with(name) { return Chunk { bytes: file[at + 8..end], stated_size: size } }
    at = end + size % 2
  }

  fail Refusal.not_wav
}

fn read_format(bytes: [u8]) -> Format {
  var fields = cursor.new(bytes)
  (written_tag, channels, written_rate) = (fields.le16(), fields.le16(), fields.le32())
  _ = fields.bytes(4)  // This repeats the others, as bytes a second.
  (frame, bits) = (fields.le16(), fields.le16())
  tag = if written_tag == extensible_tag {
    bytes.le16(24) else fail Refusal.not_wav
  } else {
    written_tag
  }

  if channels == 0 { fail Refusal.not_wav }

  encoding = Encoding.all.first_where(known => known.tag == tag and known.bytes * 8 == bits)
    else fail Refusal.unsupported

  // The file doesn't say which end of each sample the padding is at.
  if frame > channels * encoding.bytes { fail Refusal.padded }
  Format { encoding, channels, rate: Rate.of(written_rate) else fail Refusal.unsupported }
}

fn sample_at(body: [u8], at: Size, encoding: Encoding) -> i16 {
  match encoding {
    :whole_16 => i16.wrap(body.load_le16(at))
    :whole_24 => from_32_bits((u32(body.load_le16(at + 1)) << 16) | (u32(body[at]) << 8))
    :whole_32 => from_32_bits(body.load_le32(at))
    :float_32 => {
      value = F64(F32.from_bits(body.load_le32(at)))
      from_fraction(Fraction.of(value) else fail Refusal.not_wav)
    }
  }
}

fn from_32_bits(bits: u32) -> i16 { from_fraction(F64(i32.wrap(bits)) / 2_147_483_648.0) }
