// Chooses which findings get a flag. A badly clipped recording has far more than could be told
// apart.
import ../audio/span { Span }
import ../checks/finding { Finding, Kind }
import ../sending/statuses { Status, Statuses }
import ./shapes { across }

// Two flags of one kind are never nearer than this share of the view.
const least_gap = 0.028

// `index` is the finding's place in the list. A shared flag leads to its first open finding, if
// any.
pub data Flag { key index: Size, kind: Kind, across: F64, status: Status }

// Makes it stand for a later finding too.
fn Flag.share(edit self, index: Size, status: Status) {
  if @status == :accepted and status == :open { self = Flag { ..self, index, status } }
}

// A finding shares the last flag of its kind if its own would be within `gap` of that.
pub fn place(
  findings: [Finding],
  marked: Statuses,
  view: Span,
  gap: F64 = least_gap,
) -> List<Flag> {
  var flags = List<Flag>(), last_of = Map<Kind, Size>()
  for index, found in findings {
    part = found.span.within(view) else continue
    middle = across(F64(part.start + part.end) / 2.0, view)
    if last_of.get(found.kind) is some(last) and middle < flags[last].across + gap {
      flags[last].share(index, marked.at(index))
    } else {
      last_of[found.kind] = flags.size
      flags.push(Flag { index, kind: found.kind, across: middle, status: marked.at(index) })
    }
  }

  flags
}

// The row that the flags stand in. Its lengths are in pixels, and so is a Pin's.
pub data Strip { width: Size, flag_width: Size } where width > 0
pub data Pin { flag: Flag, left: Int }

// Flags of different kinds aren't shared, so they move aside for each other.
pub fn lay_out(findings: [Finding], marked: Statuses, view: Span, strip: Strip) -> List<Pin> {
  claim every later in 0..result.size {
    every earlier in 0..later {
      result[earlier].left + strip.flag_width <= result[later].left
    }
  }

  gap = max(least_gap, F64(strip.flag_width) / F64(strip.width))
  var pins = pushed_right(place(findings, marked, view, gap: gap), strip)
  while pins.size * strip.flag_width > strip.width {
    (kept, dropped) = nearest_of_a_kind(pins) else break
    gone = pins.remove(dropped).flag
    pins[kept].flag.share(gone.index, gone.status)
  }

  // Those that were pushed off the end come back, and push the others.
  var edge: Int = strip.width
  for i in reverse 0..pins.size {
    invariant every later in i..pins.size {
      edge <= pins[later].left
        and every earlier in i..later { pins[earlier].left + strip.flag_width <= pins[later].left }
    }

    edge = min(pins[i].left, edge - strip.flag_width)
    pins[i].left = edge
  }

  pins
}

// A flag that's been pushed is shared by those of its kind that it reaches, so none is pushed far.
fn pushed_right(flags: [Flag], strip: Strip) -> List<Pin> {
  var pins = List<Pin>(), edge = 0
  for flag in flags.sorted_by(other => other.across) {
    middle = (flag.across * F64(strip.width)).round().to_int_clamped(0, strip.width)
    wanted = middle - strip.flag_width / 2
    if pins.find_last_where(pin => pin.flag.kind == flag.kind) is some(last)
        and wanted < pins[last].left + strip.flag_width {
      pins[last].flag.share(flag.index, flag.status)
    } else {
      left = max(wanted, edge)
      pins.push(Pin { flag, left })
      edge = left + strip.flag_width
    }
  }

  pins
}

// The places of the two pins of one kind that are nearest to each other.
fn nearest_of_a_kind(pins: [Pin]) -> (Size, Size)? {
  var pairs = List<(Size, Size)>()
  for later, pin in pins {
    earlier = pins[..later].find_last_where(other => other.flag.kind == pin.flag.kind) else continue
    pairs.push((earlier, later))
  }

  pairs.min_by(((earlier, later)) => pins[later].left - pins[earlier].left)
}

test "crowded findings share a flag, unless they're of different kinds" {
  findings = [
    (Kind.click, 5),
    (:clipping, 1500),
    (:clipping, 1503),
    (:click, 1506),
    (:clipping, 1700),
  ].map(((kind, at)) => Finding { kind, span: Span(at, at + 2), note: "" })
  expect place(findings, Statuses(), Span(1000, 2000)).map(flag => (Int(flag.index), flag.across))
    == [(1, 0.501), (3, 0.507), (4, 0.701)]
}

test "a shared flag is accepted only if all of its findings are, and else leads to an open one" {
  findings = [500, 503, 506].map(at => Finding { kind: :click, span: Span(at, at + 2), note: "" })
  var marked = Statuses()
  marked.set(0, 3, :accepted)
  expect place(findings, marked, Span(0, 1000)).map(flag => flag.status) == [:accepted]
  index: Size = each(0..3)
  marked.set(index, index + 1, :open)
  expect place(findings, marked, Span(0, 1000))
    == [Flag { index, kind: :click, across: 0.501, status: :open }]
}
