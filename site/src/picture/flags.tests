// A sample is a pixel wide here.
const view = Span(0, 300)
const strip = Strip { width: 300, flag_width: 20 }

fn listed(places: [(Kind, Size)]) -> List<Finding> {
  places
    .sorted_by(place => place.1)
    .map(((kind, at)) => Finding { kind, span: Span(at, at + 2), note: "" })
}

fn laid(places: [(Kind, Size)]) -> List<Text> {
  lay_out(listed(places), Statuses(), view, strip).map(pin => "{pin.flag.kind.name} {pin.left}")
}

test "a flag with room stands over its finding, and one of another kind moves aside" {
  expect laid([(:click, 49), (:clipping, 149), (:clipping, 160), (:silence, 152)])
    == ["click 40", "clipping 140", "silence 160"]
}

test "flags at the two ends stay in sight" {
  expect laid([(:click, 0), (:seam, 1), (:clipping, 297), (:silence, 298)])
    == ["click 0", "seam 20", "clipping 260", "silence 280"]
}

test "a lone click keeps its flag when clipping fills the strip" {
  var places = List.filled_by(149, i => (Kind.clipping, Size(2 * i)))
  places.push((:click, each(0, 150, 298)))
  pins = laid(places)
  expect pins.size >= 14 and pins.count(pin => pin.starts_with("click")) == 1
}

type Place = Size where it <= 298

test "however crowded they are, flags fit, stay near, and hide no kind that's open" (
  drawn: List<(Kind, Place, Bool)>,
  crowds: List<Kind>,
) {
  var places: List<(Kind, Size)> = drawn.map(((kind, at, _)) => (kind, Size(at)))
  for kind in Set.of(crowds) { places += List.filled_by(43, i => (kind, Size(7 * i))) }

  findings = listed(places)
  var marked = Statuses()
  marked.set(0, findings.size, :accepted)
  for index, (_, _, is_open) in drawn {
    if is_open { marked.set(index, index + 1, :open) }
  }

  pins = lay_out(findings, marked, view, strip)
  for i, pin in pins {
    found = findings[pin.flag.index]
    expect found.kind == pin.flag.kind and marked.at(pin.flag.index) == pin.flag.status
    expect 0 <= pin.left <= 280 and (i == 0 or pins[i - 1].left + 20 <= pin.left)
    expect (F64(pin.left + 10) - 300.0 * pin.flag.across).abs() <= 100.0
  }

  for index, found in findings {
    expect pins.any(
      pin => pin.flag.kind == found.kind
        and (pin.flag.status == :open or marked.at(index) == :accepted)
    )
  }
}
