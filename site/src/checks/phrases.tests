import ../signals { buzz, hiss, rattle, tone, zeros }
import ../takes { room_of, with_speech }
import ./threshold { quiet_threshold_db }

fn parts(samples: List<i16>) -> List<Text> {
  recording = Recording(8000, samples)
  divide(recording, quiet_threshold_db(recording)).segments
    .map(segment => "{segment.part.name} {segment.span.start}..{segment.span.end}")
}

test "speech and hiss take turns as phrases and pauses" {
  samples = hiss(100, 30.0) + tone(500) + hiss(400, 30.0) + tone(303)
  expect parts(samples)
    == ["pause 0..800", "phrase 800..4800", "pause 4800..8000", "phrase 8000..10424"]
}

test "a gap is a pause once it lasts 200 ms" {
  expect parts(tone(300) + hiss(190, 30.0) + tone(300)) == ["phrase 0..6320"]
  expect parts(tone(300) + hiss(200, 30.0) + tone(300)).size == 3
}

test "a click doesn't split a pause" {
  var samples = tone(300) + hiss(300, 30.0) + tone(300)
  samples[3600] = 20_000
  expect parts(samples) == ["phrase 0..2400", "pause 2400..4800", "phrase 4800..7200"]
}

test "a sound is a phrase once it fills three frames, or if it's at an end" {
  gap = buzz(300, 30)
  expect parts(tone(300) + gap + tone(20) + gap) == ["phrase 0..2400", "pause 2400..7360"]
  expect parts(tone(300) + gap + tone(30) + gap)[2] == "phrase 4800..5040"
  expect parts(tone(300) + gap + tone(5))[2] == "phrase 4800..4840"
}

test "the bursts in a gap don't count toward its 200 ms of quiet" {
  (before, after) = (buzz(500, 30) + tone(500), buzz(10, 30) + tone(500))
  expect parts(before + rattle(18) + after) == ["pause 0..4000", "phrase 4000..16400"]
  expect parts(before + rattle(19) + after)[2] == "pause 8000..12640"
}

test "the threshold suits a noisy room and a soft voice" {
  expect parts(tone(500, peak: 16_000.0) + buzz(500, 600)) == ["phrase 0..4000", "pause 4000..8000"]
  expect parts(tone(500, peak: 400.0) + buzz(500, 3)) == ["phrase 0..4000", "pause 4000..8000"]
}

test "a recording of just one thing is one segment" {
  expect parts(tone(500)) == ["phrase 0..4000"]
  expect parts(hiss(500, 30.0)) == ["pause 0..4000"]
  expect parts(zeros(500)) == ["pause 0..4000"]
  expect parts([9000]) == ["phrase 0..1"]
}

test "each sample is counted once" (first: i16, pieces: List<(Bool, u8)>) {
  var samples: List<i16> = [first]
  for (is_loud_piece, length) in pieces {
    samples += if is_loud_piece { tone(length) } else { zeros(length) }
  }

  segments = divide(Recording(8000, samples), -38.0).segments
  expect segments.sum(segment => segment.span.size()) == samples.size
}

test "the loudest and the faintest frames that there can be have a level" {
  expect parts(List.filled(4000, i16(-32_768))) == ["phrase 0..4000"]
  expect quiet_threshold_db(Recording(192_000, [i16(1)] + zeros(1000))) == -38.0
}

test "a last sample of hiss that happens to be high isn't a phrase" {
  made = with_speech(room_of(-55.0), level_db: -24.0)
  recording = Recording(44_100, made.samples() + [i16(200)])
  expect divide(recording, quiet_threshold_db(recording)).spans_of(:phrase).size == 3
}

type ContrastDb = Int where 15 <= it <= 45
type LastSamples = Int where 1 <= it <= 3

test "hiss stays in the last pause, however the recording ends" (
  rate: recording.Rate,
  contrast_db: ContrastDb,
  last_samples: LastSamples,
  more_samples: u16?,
  seed: Int,
) {
  set_time_limit(120s)
  var made = room_of(F64(-24 - contrast_db), seconds: 1.0, rate: rate, seed: seed)
  made.add_tone(0.2, 0.5, -24.0)

  // It ends on the hiss's own highest value, either just after a whole frame or anywhere.
  (frame, samples) = (rate / 100, made.samples())
  highest = samples[..frame * 15].max() else panic("there's always hiss")
  end = 90 * frame + Int(more_samples else 0) % frame
  recording = Recording(rate, samples[..end] + List.filled(last_samples, highest))
  parted = divide(recording, quiet_threshold_db(recording))
  expect parted.segments.map(segment => segment.part.name) == ["pause", "phrase", "pause"]
}
