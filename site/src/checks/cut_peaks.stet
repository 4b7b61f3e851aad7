// The peaks that are cut off, at full scale or below it. A click on one is part of that fault.
import ../audio/span { Span, are_in_order, first_overlap }
import ./flat_tops
import ./runs

pub type CutPeaks { pub readonly clipped: List<Span>, pub readonly flattened: List<Span> }
  claim are_in_order(@clipped) and are_in_order(@flattened)

pub fn CutPeaks.of(samples: [i16]) -> CutPeaks {
  CutPeaks { clipped: runs.find(samples, :at_full_scale), flattened: flat_tops.find(samples) }
}

pub fn CutPeaks.overlap(self, span: Span) -> Bool {
  claim result
    == ((any top in @clipped { top.overlaps(span) })
      or any top in @flattened { top.overlaps(span) })

  first_overlap(span, @clipped) is not none or first_overlap(span, @flattened) is not none
}

pub spec fn CutPeaks.are_near(self, span: Span, reach: Size) -> Bool {
  (any top in @clipped { top.is_near(span, reach) })
    or any top in @flattened { top.is_near(span, reach) }
}
