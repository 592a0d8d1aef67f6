// All that the command prints: the meeting sheet, the call list and the totals.
import ./bookings { Booking }
import ./call_list
import ./journeys { Day }
import ./meeting_sheet
import ./network { Network }
import ./plan { Plan }

pub data Report { text: Text, has_calls: Bool }

// With a network to search, the calls end with offers.
pub fn make(day: Day, all: [Booking], network: Network?) -> Report {
  // Rules 4 and 5 of NOTES.md, carried from the plan to the page.
  claim if plan.make(day, all) returns work {
    result.has_calls == (work.calls.size > 0)
      and every meeting in work.meetings {
        result.text.contains(meeting_sheet.entry(day, all[meeting.booking], meeting))
      }
      and every call in work.calls {
        result.text.contains(call_list.entry(day, all[call.booking], call.problems, network))
      }
  }

  // Rule 10. Neither the plan above nor the sheet's text can depend on the network.
  claim if plan.make(day, all) returns work {
    result.text.starts_with(meeting_sheet.render(day, all, work.meetings))
  }

  work = plan.make(day, all)
  sheet = meeting_sheet.render(day, all, work.meetings)
  calls = call_list.render(day, all, work.calls, network)
  Report { text: "{sheet}\n{calls}\n{totals(all, work)}\n", has_calls: work.calls.size > 0 }
}

fn totals(all: [Booking], work: Plan) -> Text {
  to_meet = work.meetings.count(meeting => meeting.task is :welcome(_))
  outcome = "{to_meet.with_commas()} to meet, {work.calls.size.with_commas()} to call"
  "{all.size.with_noun("booking", "bookings")}: {outcome}."
}
