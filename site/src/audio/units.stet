// Writes times and levels as an editor reads them.
import ./recording { Rate }
import ./span { Span }

// A level and a length of time, as exactly as the page shows them.
pub type Decibels = Decimal(1)
pub type Seconds = Decimal(2)

pub fn in_decibels(level_db: F64) -> Decibels {
  Decibels.read(level_db.to_fixed(1)) else panic("a sound's level is finite")
}

pub fn in_seconds(size: Size, rate: Rate) -> Seconds {
  claim -rate < 2 * (result.units * rate - 100 * size) <= rate

  Seconds.units(size / rate * 100 + (size % rate * 200 + rate) / (2 * rate))
}

// The time at which a sample starts, as in "1:02.345". It's cut short and not rounded, so that a
// time never points past its sample.
pub fn timecode(at: Int, rate: Int, places: Int = 3) -> Text {
  seconds = at / rate
  whole = "{seconds / 60}:{(seconds % 60).zero_pad(2)}"
  if places == 0 { return whole }
  "{whole}.{(at % rate * Int(10).pow(places) / rate).zero_pad(places)}"
}

pub fn length(size: Int, rate: Rate) -> Text {
  if size >= 100 * rate { return "{size / rate / 60} min {size / rate % 60} s" }
  milliseconds = F64(size) * 1000.0 / F64(rate)
  if milliseconds >= 999.5 { return "{(milliseconds / 1000.0).to_fixed(2)} s" }
  "{milliseconds.to_fixed(if milliseconds < 10.0 { 2 } else { 0 })} ms"
}

// The first and last sample of a span, counting from 0.
pub fn samples(span: Span) -> Text {
  first = span.start.with_commas()
  if span.size() == 1 { first } else { "{first}–{span.last().with_commas()}" }
}

pub fn level(level_db: F64?) -> Text {
  known = level_db else return "silent"
  dbfs(in_decibels(known))
}

pub fn dbfs(shown: Decibels) -> Text { "{shown} dBFS".replace("-", "−") }

pub fn signed(value: Int) -> Text {
  "{if value < 0 { "−" } else { "+" }}{value.abs().with_commas()}"
}

expect timecode(498_765, 8000) == "1:02.345"
expect timecode(479_999, 8000) == "0:59.999"
expect timecode(1, 8000, places: 6) == "0:00.000125"
expect timecode(480_000, 8000, places: 0) == "1:00"

expect [3, 800, 7999, 20_000].map(size => length(size, 8000))
  == ["0.38 ms", "100 ms", "1.00 s", "2.50 s"]

expect length(8000 * 627, 8000) == "10 min 27 s"
expect [level(-6.02), level(-0.0003), level(none)] == ["−6.0 dBFS", "0.0 dBFS", "silent"]
expect [8039, 8040].map(size => in_seconds(size, 8000)) == [1.00, 1.01]
expect [-21.749, -21.75].map(level_db => in_decibels(level_db)) == [-21.7, -21.8]
