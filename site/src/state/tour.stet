// Goes from one finding to another, and shows each as closely as it needs.
import ../audio/recording { samples_in }
import ../audio/span { Span }
import ../checks/finding { Finding, Kind }
import ../sending/speech { Lull }
import ./camera
import ./practice
import ./selection
import ./session

// The place in the list of the finding that was last visited.
pub var place: Size? = none

pub live findings: [Finding] = if practice.is_hunting { [] } else { session.checked.findings }
pub live current: Finding? = if @place is some(index) { @findings.get(index) } else { none }

// How much has to be in view to recognize each kind, in milliseconds.
table context_ms(kind: Kind) -> u16 {
  :clipping or :flat_top or :click => 3
  :seam or :silence                => 300
}

pub fn reset() { @place = none }

pub fn visit(index: Size) {
  found = @findings.get(index) else return
  @place = index
  reveal_row()
  frame(found.span, found.kind)
}

// The list only draws the rows that are in view, so this goes by the row's key.
pub fn reveal_row() {
  if @place is some(index) { Window.reveal_row("findings", "{index}") }
}

// Goes to the next or the previous finding, and around at the ends.
pub fn step(direction: Int) {
  if @findings.is_empty() { return }
  from: Int = @place else (if direction > 0 { -1 } else { 0 })
  visit((from + direction).floor_mod(@findings.size))
}

// Goes to a mark or a hidden fault, by way of the checker's finding if there's one to be shown.
pub fn look_at(span: Span, kind: Kind) {
  reach = samples_in(10, session.rate)
  @place = @findings.find_where(found => found.kind == kind and found.span.is_near(span, reach))
  if @place is some(index) { visit(index) } else { frame(span, kind) }
}

pub fn look_at_peak() {
  at = session.checked.recording.peak_at()
  frame(Span(at, at + 1), :clipping)
  selection.choose(:sample(at))
}

// An empty head or tail is shown by the cursor, in the second that's beside it.
pub fn look_at_lull(lull: Lull) {
  selection.choose(:range(lull.start, lull.end))
  at = min(lull.start, session.whole.last())
  camera.glide_to(Span.between(lull.start, lull.end) else Span(at, at + 1), least: session.rate)
}

fn frame(span: Span, kind: Kind) {
  selection.choose(:nothing)
  camera.glide_to(span, least: samples_in(context_ms(kind), session.rate))
}
