// Random noise, for a room's background and for sounds such as "s".

// This is a xorshift generator, since the library's 64-bit one is too slow to call for each sample.
pub type Hiss { state: u32, smoothed: F64 = 0.0 }

pub fn Hiss.new(seed: Int) -> Hiss { Hiss { state: u32.wrap(seed) | 1 } }

// White noise with an RMS level of 1. Adding two even draws makes the large values rarer.
pub fn Hiss.white(edit self) -> F64 {
  @state ^= @state <<% 13
  @state ^= @state >> 17
  @state ^= @state <<% 5
  (F64(@state >> 16) + F64(@state & 0xffff) - 65_535.0) / 26_755.0
}

// The same level with less treble, as a room has.
pub fn Hiss.soft(edit self) -> F64 {
  fresh = @white()
  @smoothed = 0.6 * @smoothed + 0.8 * fresh
  @smoothed
}
