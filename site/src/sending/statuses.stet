// Which findings have been accepted as harmless. It's kept apart from the findings themselves,
// which it knows by their places in the list, so accepting one can't change it.
pub table Status | verb: Str | suffix: Str {
  open           | "Reopen"  | ""
  accepted       | "Accept"  | " (accepted)"
}

pub fn Status.opposite(self) -> Status {
  if self == :open { :accepted } else { :open }
}

pub type Statuses { accepted: Set<Int> }

pub fn Statuses.new() -> Statuses {
  claim every index: Int { result.at(index) == :open }

  Statuses { accepted: Set() }
}

pub fn Statuses.at(self, index: Int) -> Status {
  if @accepted.has(index) { :accepted } else { :open }
}

// Gives one status to the findings from `start` up to `end`.
pub fn Statuses.set(edit self, start: Size, end: Size, status: Status) {
  claim every index: Int {
    @at(index) == if start <= index < end { status } else { old @at(index) }
  }

  for index in start..end {
    if status == :accepted { @accepted.add(index) } else { @accepted.swap_remove(index) }
  }
}

pub fn Statuses.count(self, start: Size, end: Size, status: Status) -> Size {
  claim result == range_list(start, end).count(index => @at(index) == status)
  claim (result == 0) == every index in start..end { @at(index) != status }

  var found: Size = 0
  for index in start..end {
    if @at(index) == status { found += 1 }
  }

  found
}
