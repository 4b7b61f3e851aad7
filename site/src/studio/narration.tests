import math { pi }
import ../checks/report { Report }
import ../signals { rounded }

// What the checker got wrong about a narration. It has to be right to within 10 ms.
fn disagreements(order: Order) -> List<Text> {
  made = record(order)
  checked = Report(made.recording)
  missed = made.faults.filter(fault => not checked.findings.any(found => is_same(found, fault)))
  extra = checked.findings.filter(found => not made.faults.any(fault => is_same(found, fault)))
  var wrong = missed.map(fault => "missed {fault.kind.name} at {fault.span.start}")
    + extra.map(found => "extra {found.kind.name} at {found.span.start}")
  phrases = checked.timeline.spans_of(:phrase).size
  if phrases != order.length.phrases { wrong.push("{phrases} phrases") }
  wrong
}

fn is_same(found: finding.Finding, fault: Fault) -> Bool {
  found.kind == fault.kind and found.span.is_near(fault.span, 240)
}

test "the checker finds every hidden fault, nothing else, and each phrase" {
  set_time_limit(120s)
  expect disagreements(Order {
    number: each(1..=6),
    length: :page,
    difficulty: each(Difficulty.obvious, Difficulty.moderate, Difficulty.subtle),
  }) == []
}

test "soft consonants in a noisy room don't split a phrase" {
  expect disagreements(Order { number: each(7, 52, 100), length: :page, difficulty: :obvious })
    == []
}

test "a peak that's level by chance isn't a flat top" {
  expect disagreements(Order { number: 103, length: :page, difficulty: :subtle }) == []
}

test "a take whose last frame is one high sample of hiss has just its own phrases" {
  set_time_limit(120s)
  expect disagreements(Order { number: 2014, length: :chapter, difficulty: :obvious }) == []
}

test "a narrator's consonants are speech, so each phrase is timed whole" {
  set_time_limit(120s)
  checked =
    Report(record(Order { number: each(1, 2, 15), length: :page, difficulty: :obvious }).recording)
  expect checked.speech == checked.timeline.spans_of(:phrase)
}

test "an order always gives the same narration, and another number gives another" {
  order = Order { number: 1, length: :page, difficulty: :obvious }
  first = record(order)
  expect first.recording.samples == record(order).recording.samples
  expect first.faults != record(Order { ..order, number: 2 }).faults
  expect first.faults.size == 6
  expect Kind.all.all(kind => first.faults.any(fault => fault.kind == kind))
}

test "a take that's turned down by 20 dB keeps its phrases to within 10 ms, and is 20 dB quieter" {
  set_time_limit(120s)
  made = record(Order { number: each(1, 7), length: :page, difficulty: :obvious }).recording
  full = Report(made)
  low = Report(Recording(rate, made.samples.map(sample => rounded(F64(sample) / 10.0))))
  expect low.timeline.segments.size == full.timeline.segments.size
  for i, segment in low.timeline.segments {
    expect (segment.span.end - full.timeline.segments[i].span.end).abs() <= 240
  }

  expect (full.noise.rms() / low.noise.rms()).is_near(10.0, 0.2)
}

test "a breath in each clean pause changes no finding, and hardly changes the noise" {
  set_time_limit(120s)
  made = record(Order { number: each(1, 2), length: :page, difficulty: :subtle })
  plain = Report(made.recording)
  var samples = made.recording.samples, air = Hiss(5)
  size = rate * 350 / 1000
  for pause in plain.timeline.spans_of(:pause) {
    if made.faults.any(fault => fault.span.overlaps(pause)) { continue }
    for i in 0..size {
      at = pause.end - rate / 10 - size + i
      breath = amplitude(-52.0) * (pi * F64(i) / F64(size)).sin() * air.white()
      samples[at] = rounded(F64(samples[at]) + breath)
    }
  }

  breathy = Report(Recording(rate, samples))
  expect breathy.findings.size == plain.findings.size
  expect breathy.findings.all(found => made.faults.any(fault => is_same(found, fault)))
  expect (breathy.noise.rms() / plain.noise.rms()).is_near(1.0, 0.06)
}

test "a voice keeps its phrases when its second half has far more hiss" {
  set_time_limit(120s)
  made = record(Order { number: each(1, 2), length: :page, difficulty: :subtle }).recording
  var samples = made.samples, air = Hiss(5)
  join = Report(made).timeline.spans_of(:phrase)[9].middle()
  for edit sample in samples[join..] {
    sample = rounded(F64(sample) + amplitude(-44.0) * air.soft())
  }

  report = Report(Recording(rate, samples))
  expect report.timeline.spans_of(:phrase).size == 18
  expect report.findings.any(found => found.kind == :seam and found.span.has(join))
}
