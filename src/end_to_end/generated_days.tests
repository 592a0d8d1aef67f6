// The whole sheet and who is called, compared with a plain model's.
import server/scenarios
import ../model_day { ModelDay }
import ./command { run_on_files }
import ./output { entries, sheet_and_calls, titles }

test "prints just the meetings and calls that a plain model does" (day: ModelDay) with scenarios {
  results =
    day.timetables().map(trains => run_on_files(day.bookings(), trains, day.walks(), day.options()))
  expect results[0] == results[1]

  (sheet, call_list) = sheet_and_calls(results[0].stdout)
  printed = entries(sheet)
  expect printed.sorted() == day.expected_entries()
  expect printed.map(entry => entry.first_bytes("A 09:00".size)).is_sorted()

  calls = day.expected_calls()
  expect titles(call_list).sorted() == calls
  expect call_list.ends_with("3 bookings: {3 - calls.size} to meet, {calls.size} to call.\n")
  expect results[0].exit_code == if calls.is_empty() { 0 } else { 1 }
}
