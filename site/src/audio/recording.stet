// A recording is one channel of 16-bit samples.
import ./span { Span }

// Samples a second. Browsers can play every rate in this range.
pub type Rate = Int where 8000 <= it <= 192_000

pub data Recording { rate: Rate, samples: List<i16> } where samples.size > 0

pub fn Recording.whole(self) -> Span { Span(0, @samples.size) }

// Some converters stop at -32,767 and others at -32,768, so both count.
pub fn is_full_scale(sample: i16) -> Bool { sample >= 32_767 or sample <= -32_767 }

pub fn samples_in(milliseconds: u16, rate: Rate) -> Size { rate * milliseconds / 1000 }
