// Chooses which findings get a flag. A badly clipped recording has far more than could be told
// apart.
import ../audio/span { Span }
import ../checks/finding { Finding, Kind }
import ../sending/statuses { Status, Statuses }
import ./shapes { across }

// This is about as wide as a flag, as a share of the view.
const least_gap = 0.028

// `index` is the finding's place in the list. A shared flag leads to its first open finding, if
// any.
pub data Flag { key index: Size, kind: Kind, across: F64, status: Status }

// A finding shares the last flag of its kind if its own would cover that.
pub fn place(findings: [Finding], marked: Statuses, view: Span) -> List<Flag> {
  var flags = List<Flag>(), last_of = Map<Kind, Size>()
  for index, found in findings {
    part = found.span.within(view) else continue
    middle = across(F64(part.start + part.end) / 2.0, view)
    if last_of.get(found.kind) is some(last) and middle < flags[last].across + least_gap {
      if flags[last].status == :accepted and marked.at(index) == :open {
        flags[last] = Flag { ..flags[last], index, status: :open }
      }
    } else {
      last_of[found.kind] = flags.size
      flags.push(Flag { index, kind: found.kind, across: middle, status: marked.at(index) })
    }
  }

  flags
}

test "crowded findings share a flag, unless they're of different kinds" {
  findings = [
    (Kind.click, 5),
    (:clipping, 1500),
    (:clipping, 1503),
    (:click, 1506),
    (:clipping, 1700),
  ].map(((kind, at)) => Finding { kind, span: Span(at, at + 2), note: "" })
  expect place(findings, Statuses(), Span(1000, 2000)).map(flag => (Int(flag.index), flag.across))
    == [(1, 0.501), (3, 0.507), (4, 0.701)]
}

test "a shared flag is accepted only if all of its findings are, and else leads to an open one" {
  findings = [500, 503, 506].map(at => Finding { kind: :click, span: Span(at, at + 2), note: "" })
  var marked = Statuses()
  marked.set(0, 3, :accepted)
  expect place(findings, marked, Span(0, 1000)).map(flag => flag.status) == [:accepted]
  index: Size = each(0..3)
  marked.set(index, index + 1, :open)
  expect place(findings, marked, Span(0, 1000))
    == [Flag { index, kind: :click, across: 0.501, status: :open }]
}
