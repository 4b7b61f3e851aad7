import ../checks/report { Report }

// A splice is left out, since the checker needs a third of a second to see one.
test "the checker agrees with the field guide's pictures" {
  kind = each(Kind.clipping, Kind.flat_top, Kind.click, Kind.silence)
  found = Report(of(kind)).findings
  expect not found.is_empty() and found.all(one => one.kind == kind)
}
