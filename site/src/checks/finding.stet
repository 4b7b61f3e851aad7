// One entry in the timed list.
import ../audio/span { Span }

pub table Kind | label: Str {
  clipping     | "Clipping"
  flat_top     | "Flat top"
  click        | "Click"
  seam         | "Likely splice"
  silence      | "Digital silence"
}

// `note` says what was seen there.
pub data Finding { kind: Kind, span: Span, note: Text }
