// A round of practice: someone marks the faults that they see, and is then told how they did.
import ./narration { Fault }
import ./voice { rate }

// A mark counts within a quarter of a second, which is a few pixels when a minute is in view.
const tolerance = rate / 4

// Without this limit, one mark over the whole recording would spot everything.
pub const longest_mark = 2 * rate

// A mark is where someone thinks a fault is, and which kind they think it is.
pub type Exercise {
  pub readonly faults: List<Fault>,
  pub readonly marks: List<Fault> = [],
  pub readonly is_over: Bool = false,
}
  claim every mark in @marks { mark.span.size() <= longest_mark }

pub table Refusal | reason: Str {
  over            | "This round is over."
  too_long        | "Select two seconds or less, so that the mark points at one place."
  repeated        | "You’ve marked that already."
}

pub table Grade | label: Str {
  spotted       | "Spotted"
  misnamed      | "Wrong kind"
  missed        | "Missed"
}

pub fn Exercise.new(take faults: List<Fault>) -> Exercise { Exercise { faults } }

fn matches(mark: Fault, fault: Fault) -> Bool {
  mark.kind == fault.kind and mark.span.is_near(fault.span, tolerance)
}

pub fn Exercise.add_mark(edit self, mark: Fault) {
  // Nobody can improve their score once they've seen the answers.
  claim if old @is_over { fails }
  claim if fails { identical(self, old self) } else { @marks == old @marks + [mark] }

  if @is_over { fail Refusal.over }
  if mark.span.size() > longest_mark { fail Refusal.too_long }
  if @marks.any(other => other.kind == mark.kind and other.span.overlaps(mark.span)) {
    fail Refusal.repeated
  }

  @marks.push(mark)
}

pub fn Exercise.remove_mark(edit self, mark: Fault) {
  claim if old @is_over { identical(self, old self) }

  if not @is_over { @marks.retain(other => other != mark) }
}

pub fn Exercise.finish(edit self) { @is_over = true }

pub fn Exercise.grade(self, fault: Fault) -> Grade {
  if @marks.any(mark => matches(mark, fault)) { return :spotted }
  if @wrong_marks().any(mark => mark.span.is_near(fault.span, tolerance)) {
    :misnamed
  } else {
    :missed
  }
}

// These include a mark of the wrong kind, so that it doesn't pay to mark one place as everything.
pub fn Exercise.wrong_marks(self) -> List<Fault> {
  @marks.filter(mark => not @faults.any(fault => matches(mark, fault)))
}

pub fn Exercise.score(self) -> Int { @faults.count(fault => @grade(fault) == :spotted) }
