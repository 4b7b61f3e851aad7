import ../mixing { Take, TurnDownDb, ms }
import ../signals { buzz }
import ../takes { bare_take, plain_phrases, plain_rate, plain_take, room_of }
import ./report { is_about }

fn threshold_of(samples: List<i16>) -> Text {
  quiet_threshold_db(Recording(8000, samples)).to_fixed(1)
}

// Buzz of height 3, 30, 300 and 3000 is at -80.8, -60.8, -40.8 and -20.8 dBFS.
test "the threshold is a third of the way from the hiss to the loud speech" {
  expect threshold_of(buzz(500, 300) + buzz(500, 3000)) == "-34.1"
  expect threshold_of(buzz(500, 30) + buzz(500, 600) + buzz(100, 3000)) == "-47.4"
}

test "the threshold is never more than 26 dB below the usual speech" {
  expect threshold_of(buzz(500, 3) + buzz(500, 3000) + buzz(100, 6000)) == "-46.8"
}

test "speech stands 15 dB above the hiss, or 8 dB if it has a pitch" {
  // A steady value has no pitch. These are 14.9, 15.1, 7.9 and 8.1 dB above the first half.
  expect threshold_of(buzz(500, 100) + List.filled(4000, i16(556))) == "-38.0"
  expect threshold_of(buzz(500, 100) + List.filled(4000, i16(569))) == "-45.3"
  expect threshold_of(buzz(500, 100) + buzz(500, 248)) == "-38.0"
  expect threshold_of(buzz(500, 100) + buzz(500, 254)) == "-45.3"
}

test "the hiss and the loud speech are each a twentieth of the way in from the extremes" {
  expect threshold_of(buzz(60, 30) + buzz(440, 300) + buzz(460, 3000) + buzz(40, 30_000)) == "-46.8"
  expect threshold_of(buzz(40, 30) + buzz(460, 300) + buzz(460, 3000) + buzz(40, 30_000)) == "-34.1"
}

test "faint sounds aren't the usual speech, even if there's more of them" {
  expect threshold_of(buzz(300, 3) + buzz(600, 30) + buzz(300, 3000)) == "-46.8"
}

test "a take that's turned down keeps its phrases, and its noise falls by as much" {
  gain_db = each(0.0, -15.0, -20.0)
  report = plain_take().checked(gain_db: gain_db)
  expect report.timeline.spans_of(:phrase) == plain_phrases
  expect report.findings == []
  expect is_about(report.noise, -65.0 + gain_db)
}

test "loud hiss isn't speech" {
  report = plain_take(hiss_db: -45.0).checked()
  expect report.timeline.spans_of(:phrase) == plain_phrases
  expect report.findings == []
  expect is_about(report.noise, -45.0)
}

test "hiss alone is one pause" {
  report = room_of(-65.0, rate: plain_rate).checked()
  expect report.timeline.spans_of(:pause) == [report.recording.whole()]
  expect report.findings == []
  expect is_about(report.noise, -65.0)
}

// A recording may be nearly all speech, or nearly all pause.
table Pace | phrase_ms: Size | pause_ms: Size | phrases: Size {
  even     | 600             | 500            | 3
  hurried  | 9000            | 200            | 1
  sparse   | 200             | 2500           | 1
}

type SpeechDb = Int where -35 <= it <= -10
type ContrastDb = Int where 10 <= it <= 55

test "a narration has the same phrases at any level, and its noise is that of its hiss" (
  pace: Pace,
  speech_db: SpeechDb,
  contrast_db: ContrastDb,
  down_db: TurnDownDb,
  seed: Int,
) {
  set_time_limit(120s)
  hiss_db = F64(max(speech_db - contrast_db, -85 + down_db))
  ending_db = F64(speech_db - min(12, contrast_db / 3))
  period = pace.phrase_ms + pace.pause_ms
  seconds = ms(pace.pause_ms + pace.phrases * period)
  var made = room_of(hiss_db, seconds: seconds, rate: plain_rate, seed: seed)
  var spoken = List<Span>()
  for i in 0..pace.phrases {
    (start, end) = (ms(pace.pause_ms + i * period), ms((i + 1) * period))
    ending = end - ms(pace.phrase_ms / 5)
    made.add_tone(start, ending, F64(speech_db))
    made.add_tone(ending, end, ending_db)
    spoken.push(made.span(start, end))
  }

  for gain_db in [0.0, -F64(down_db)] {
    report = made.checked(gain_db: gain_db)
    expect report.timeline.spans_of(:phrase) == spoken
    expect report.findings == []
    expect is_about(report.noise, hiss_db + gain_db)
  }
}

test "a take with silence for pauses has the same phrases at any level" {
  report = bare_take().checked(gain_db: each(0.0, -10.0, -20.0))
  expect report.timeline.spans_of(:phrase) == plain_phrases
}

test "hiss that has a splice or a dropout in it still isn't speech" {
  var made = Take(seconds: 3.0, rate: plain_rate)
  made.add_hiss(each(0.0, 1.0), 3.0, -65.0)
  made.add_hiss(2.0, 3.0, -55.0, seed: 2)
  expect made.checked().timeline.spans_of(:phrase) == []
}
