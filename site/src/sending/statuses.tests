import ../audio/recording { Recording }
import ../audio/span { Span }
import ../checks/report { Report }
import ../takes { faulty_take }

test "a finding is in a selection if its first sample is, wherever it ends" {
  report = Report(Recording(8000, faulty_take()))
  expect report.places_starting_in(Span(6009, 6010)) == (0, 1)
  expect report.places_starting_in(Span(6010, 14_000)) == (1, 1)
  expect report.places_starting_in(Span(6010, 35_201)) == (1, 5)
}
