import ../audio/units { Seconds }
import ../files/facts { Shortfall }
import ../takes { hissless_take, room_of }
import ./speech { Lulls }
import ./wording

fn lasting(length: Seconds) -> Lull { Lull { start: 0, end: 0, length } }

fn timed(head: Seconds, gap: Seconds, tail: Seconds) -> Lulls {
  Lulls {
    head: lasting(head),
    gaps: [lasting(0.2), lasting(gap), lasting(0.3)],
    tail: lasting(tail),
  }
}

pub const fine = Figures {
  rms: -20.0,
  peak: -6.0,
  noise: :known(-70.0),
  lulls: timed(0.7, 2, 2),
  offset: none,
}

pub fn judged(figures: Figures) -> Verdict {
  Verdict { figures, limits: Limits {}, open_findings: 0, file: FileFacts {} }
}

test "a figure on its limit passes, and one that's a step beyond it fails" {
  (line, on_limit, beyond) = each(
    (Line.rms, Figures { ..fine, rms: -23.0 }, Figures { ..fine, rms: -23.1 }),
    (Line.rms, Figures { ..fine, rms: -18.0 }, Figures { ..fine, rms: -17.9 }),
    (Line.peak, Figures { ..fine, peak: -3.0 }, Figures { ..fine, peak: -2.9 }),
    (
      Line.noise,
      Figures { ..fine, noise: :known(-60.0) },
      Figures { ..fine, noise: :known(-59.9) },
    ),
    (
      Line.head,
      Figures { ..fine, lulls: timed(0.5, 2, 2) },
      Figures { ..fine, lulls: timed(0.49, 2, 2) },
    ),
    (
      Line.head,
      Figures { ..fine, lulls: timed(1, 2, 2) },
      Figures { ..fine, lulls: timed(1.01, 2, 2) },
    ),
    (
      Line.tail,
      Figures { ..fine, lulls: timed(1, 2, 1) },
      Figures { ..fine, lulls: timed(1, 2, 0.99) },
    ),
    (
      Line.tail,
      Figures { ..fine, lulls: timed(1, 2, 5) },
      Figures { ..fine, lulls: timed(1, 2, 5.01) },
    ),
    (
      Line.gap,
      Figures { ..fine, lulls: timed(1, 3, 2) },
      Figures { ..fine, lulls: timed(1, 3.01, 2) },
    ),
  )
  expect judged(on_limit).headline() == "Ready to send"
  expect judged(beyond).headline() == "Not ready" and judged(beyond).not_passing() == [line]
}

test "unknown noise isn't a failure, but the chapter isn't ready" {
  verdict = judged(Figures.of(hissless_take().checked()))
  expect verdict.outcome(:noise) == :unknown and wording.figure(verdict, :noise) == "Unknown"
  expect wording.tally(verdict) == "1 of 8 lines doesn’t pass: Background noise."
}

test "hiss alone fails on its RMS, and its three times are unknown" {
  verdict = judged(Figures.of(room_of(-65.0).checked()))
  expect Line.all.map(line => verdict.outcome(line))
    == [:failed, :passed, :passed, :unknown, :unknown, :unknown, :passed, :passed]
  expect wording.figure(verdict, :rms) == "−65.0 dBFS"
}

test "a gap is listed only if it's too long as it's shown" {
  expect judged(Figures { ..fine, lulls: timed(1, 3, 2) }).long_gaps() == []
  expect judged(Figures { ..fine, lulls: timed(1, 3.01, 2) }).long_gaps() == [lasting(3.01)]
}

test "a long file that's cut short gives its lengths in minutes" {
  verdict = Verdict {
    ..judged(fine),
    file: FileFacts { shortfall: Shortfall { present: 800_000, stated: 14_448_000 } },
  }

  expect verdict.not_passing() == [:tail] and verdict.outcome(:tail) == :unknown
  expect wording.caveats(verdict, 8000)[0].contains("It has 1 min 40 s of 30 min 6 s,")
}
