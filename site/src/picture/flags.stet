// Chooses which findings get a flag. A badly clipped recording has far more than could be told
// apart.
import ../audio/span { Span }
import ../checks/finding { Finding, Kind }
import ./shapes { across }

// This is about as wide as a flag, as a share of the view.
const least_gap = 0.028

// `index` is the finding's place in the list.
pub data Flag { key index: Size, kind: Kind, across: F64 }

// A finding shares the last flag of its kind if its own would cover that.
pub fn place(findings: [Finding], view: Span) -> List<Flag> {
  var flags = List<Flag>(), free_from = Map<Kind, F64>()
  for index, found in findings {
    part = found.span.within(view) else continue
    middle = across(F64(part.start + part.end) / 2.0, view)
    if middle >= (free_from.get(found.kind) else 0.0) {
      free_from[found.kind] = middle + least_gap
      flags.push(Flag { index, kind: found.kind, across: middle })
    }
  }

  flags
}

test "crowded findings share a flag, unless they're of different kinds" {
  findings = [
    (Kind.click, 5),
    (:clipping, 1500),
    (:clipping, 1503),
    (:click, 1506),
    (:clipping, 1700),
  ].map(((kind, at)) => Finding { kind, span: Span(at, at + 2), note: "" })
  expect place(findings, Span(1000, 2000)).map(flag => (Int(flag.index), flag.across))
    == [(1, 0.501), (3, 0.507), (4, 0.701)]
}
