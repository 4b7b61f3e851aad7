import ../signals { buzz, tone }
import ./report { Report }

// The speech in these sounds, which start half a second in, in milliseconds.
fn spoken(sounds: List<i16>) -> List<Text> {
  find_speech(Recording(8000, buzz(500, 30) + sounds + buzz(500, 30)), -38.0)
    .map(span => "{span.start / 8}..{span.end / 8}")
}

test "a sound is a word once it stays loud for 100 ms" {
  expect spoken(tone(90)) == []
  expect spoken(tone(100)) == ["500..600"]
  expect spoken(tone(90) + buzz(10, 30) + tone(90)) == []
}

test "a word's second 50 ms are at least half as high as its first" {
  expect spoken(buzz(50, 4000) + buzz(50, 2000)) == ["500..600"]
  expect spoken(buzz(50, 4000) + buzz(50, 1999)) == []
}

test "a word has all of its unbroken sound, though that starts with a bang or dies away" {
  expect spoken(buzz(20, 30_000) + tone(100) + buzz(30, 600)) == ["500..650"]
}

test "a sound of 40 ms that's within 20 ms of a word is part of it, and a tick isn't" {
  (word, dip) = (tone(100), buzz(20, 30))
  expect spoken(tone(40) + dip + word + dip + tone(40)) == ["500..720"]
  expect spoken(tone(30) + dip + word + dip + tone(30)) == ["550..650"]
  expect spoken(tone(40) + buzz(30, 30) + word + buzz(30, 30) + tone(40)) == ["570..670"]
  expect spoken(word + dip + tone(40) + dip + tone(40)) == ["500..660"]
}

test "two words have a gap once they're 200 ms apart, whatever is between them" {
  expect spoken(tone(100) + buzz(190, 30) + tone(100)) == ["500..890"]
  expect spoken(tone(100) + buzz(200, 30) + tone(100)) == ["500..600", "800..900"]
  expect spoken(tone(100) + buzz(80, 30) + tone(40) + buzz(80, 30) + tone(100))
    == ["500..600", "800..900"]
}

test "a click that joins a word's phrase is listed, and isn't speech" {
  report = Report(Recording(8000, buzz(505, 30) + tone(20) + buzz(175, 30) + tone(500)))
  expect report.timeline.spans_of(:phrase) == [Span(4000, 9600)]
  expect report.speech == [Span(5600, 9600)]
  expect report.findings.map(found => found.kind.name) == ["click"]
}
