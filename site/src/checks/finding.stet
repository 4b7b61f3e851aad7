// One entry in the timed list.
import ../audio/span { Span }
import ../audio/units

pub table Kind | label: Str {
  clipping     | "Clipping"
  flat_top     | "Flat top"
  click        | "Click"
  seam         | "Likely splice"
  silence      | "Digital silence"
}

// `note` says what was seen there.
pub data Finding { kind: Kind, span: Span, note: Text }

pub fn Finding.extent(self) -> Text {
  "{if @span.size() == 1 { "Sample" } else { "Samples" }} {units.samples(@span)}"
}
