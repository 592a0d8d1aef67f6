// Files that are damaged, have stray quotes, or are laid out in another way.
import csv
import printf
import unicode
import server/scenarios { CommandResult, run_command, write_file }
import ../examples { ann, to_carrick, walks_to_elmsea }
import ./command { arguments, example_bookings, example_files, run_on, run_on_files, with_example }
import ./output { sheet_and_calls, titles }

const joined_rows = "a quote that opens here takes in the next row"

// The references in a bookings file's first column, with the number of rows that each has. The
// example's header has commas, and no one byte can change that in a file that's accepted.
fn references_in(file: [u8]) -> List<(Text, Int)> {
  var reader = csv.named_reader(file.utf8_lossy(), ',')
  reader.read_all()
    .filter(row => not row.all(cell => cell.is_blank()))
    .group_by(row => unicode.name_key(row[0]))
    .map((_, rows) => (printf.replace_control_chars(unicode.trim(rows[0][0])), rows.size))
}

// Each booking has a meeting at the entrance and two for each train, or else one call. There are no
// other entries.
fn expect_each_printed(references: [(Text, Int)], stdout: Str) {
  (sheet, call_list) = sheet_and_calls(stdout)
  var printed = 0
  for (reference, row_count) in references {
    meetings = titles(sheet).count(title => title.contains(": {reference} "))
    calls = titles(call_list).count(title => title.starts_with("{reference} "))
    expect (meetings, calls) == (1 + 2 * row_count, 0) or (meetings, calls) == (0, 1)
    printed += meetings + calls
  }

  expect printed == titles(stdout).size
}

// Changes one byte of one file, or cuts the file short there.
test "damaged input is refused, or else every booking is printed and counted" (
  position: u16,
  new_byte: u8?,
) with scenarios {
  (name, original) = each(example_files)
  var damaged = copy original
  index = Int(position) % damaged.size
  if new_byte is some(byte) { damaged[index] = byte } else { damaged.truncate(index) }

  with_example(() => {
    write_file(name, damaged)
    result = run_command("{arguments} {each("", "--offers")}")
    if result.exit_code == 2 {
      expect result.stdout == "" and result.stderr.starts_with("assist: {name}: ")
    } else {
      expect result.exit_code <= 1 and result.stderr == ""
      counts = result.stdout.lines().last_items(1)[0].words().filter_map(word => word.to_int())
      expect counts[0] == counts[1] + counts[2]

      references = references_in(if name == "bookings" { damaged } else { example_bookings })
      expect counts[0] == references.size
      expect_each_printed(references, result.stdout)
    }
  })
}

test "ditto marks side by side don't lose a booking" with scenarios {
  booked = """
    B301,Ann Lee,07700 900301,2027-01-07,yes,0,08:45,Avonford,09:10,Carrick,10:05,1A10
    B302,",",",yes,0,11:00,Avonford,11:30,Dunmere,12:40,1D24
    B303,Cy Okafor,",2027-01-07,no,0,10:40,Avonford,11:00,Brayton,11:30,1D22
    """
  expect run_on(booked, to_carrick, walks_to_elmsea)
    == CommandResult { exit_code: 2, stderr: "assist: bookings: line 3: {joined_rows}\n" }
}

test "ditto marks side by side don't lose a closure" with scenarios {
  walks = """
    Carrick,entrance,2,3,lift,
    ",",",3,lift,closed
    ",",",2,stairs,
    """
  expect run_on(ann, to_carrick, walks)
    == CommandResult { exit_code: 2, stderr: "assist: walks: line 3: {joined_rows}\n" }
}

test "ditto marks side by side don't lose a cancelled stop" with scenarios {
  trains = """
    1A10,,Avonford,,09:10,3,
    ",",",09:40,,1,cancelled
    ",",",10:05,,2,
    """
  expect run_on(ann, trains, walks_to_elmsea)
    == CommandResult { exit_code: 2, stderr: "assist: timetable: line 3: {joined_rows}\n" }
}

test "a stray quote in the header doesn't lose the only closure" with scenarios {
  booked = """
    booking,passenger,phone,date,step_free,extra_minutes,meet,from,departs,to,arrives,train
    B401,Ann Lee,07700 900401,2027-01-07,yes,0,08:45,Avonford,09:10,Carrick,10:05,1A10
    """
  trains = """
    train,portion,station,arrives,departs,platform,status
    1A10,,Avonford,,09:10,1,
    1A10,,Carrick,10:05,,2,
    """
  walks = """
    station,from,to,minutes,way,status,"
    Carrick,entrance,2,2,ramp,closed,"
    """
  expect run_on_files(booked, trains, walks)
    == CommandResult { exit_code: 2, stderr: "assist: walks: line 1: {joined_rows}\n" }
}

test "notes with another separator on each line don't get the bookings refused" with scenarios {
  booked = """
    booking,passenger,phone,date,step_free,extra_minutes,meet,from,departs,to,arrives,train,notes
    B301,Ann Lee,07700 900301,2027-01-07,yes,0,08:45,Avonford,09:10,Carrick,10:05,1A10,"Wheelchair; needs ramp
    Two bags, a coat; one heavy"
    B302,Bo Sandhu,07700 900302,2027-01-07,no,0,08:50,Avonford,09:10,Carrick,10:05,1A10,"Blind; has a dog
    Deaf; please text"
    """
  trains = """
    train;portion;station;arrives;departs;platform;status
    1A10;;Avonford;;09:10;1;
    1A10;;Carrick;10:05;;2;
    """
  walks = """
    station\tfrom\tto\tminutes\tway\tstatus
    Avonford\tentrance\t1\t1\tlevel\t
    Carrick\tentrance\t2\t2\tramp\t
    """
  stdout = """
    MEETING SHEET for 2027-01-07

    Avonford
      08:45  Entrance: B301 Ann Lee (step-free)
             Go to platform 1 for 09:07 (1 min): on the level to platform 1.
      08:50  Entrance: B302 Bo Sandhu
             Go to platform 1 for 09:07 (1 min): on the level to platform 1.
      09:07  Platform 1: B301 Ann Lee (step-free)
             Board 1A10 to Carrick. Leaves 09:10, arrives 10:05.
      09:07  Platform 1: B302 Bo Sandhu
             Board 1A10 to Carrick. Leaves 09:10, arrives 10:05.

    Carrick
      10:05  Platform 2: B301 Ann Lee (step-free)
             Help off 1A10.
             Go to the entrance (2 min): by ramp to entrance.
      10:05  Platform 2: B302 Bo Sandhu
             Help off 1A10.
             Go to the entrance (2 min): by ramp to entrance.

    CALL LIST for 2027-01-07

    Nobody to call.

    2 bookings: 2 to meet, 0 to call.

    """
  expect run_on_files(booked.replace(";", each(";", "\t", "|")), trains, walks)
    == CommandResult { exit_code: 0, stdout }
}

test "each file has its own separator and order of columns" with scenarios {
  booked = """
    booking,passenger,phone,date,step_free,extra_minutes,meet,from,departs,to,arrives,train
    B401,Ann Lee,07700 900401,2027-01-07,yes,0,08:45,Avonford,09:10,Carrick,10:05,1A10
    """
  trains = """
    train|portion|station|arrives|departs|platform|status
    1A10||Avonford||09:10|1|cancelled
    1A10||Carrick|10:05||2|cancelled
    1Z10||Avonford||09:10|1|
    1Z10||Carrick|10:05||2|
    """
  walks = """
    WAY;Status;station;minutes;to;from
    lift;;Avonford;2;1;entrance
    lift;;AVONFORD;6;entrance;1
    ramp;;Carrick;2;2;entrance
    """
  stdout = """
    MEETING SHEET for 2027-01-07

    Avonford
      08:45  Entrance: B401 Ann Lee (step-free)
             Go to platform 1 for 09:07 (6 min): by lift to platform 1.
      09:07  Platform 1: B401 Ann Lee (step-free)
             Board 1Z10 to Carrick. Leaves 09:10, arrives 10:05.
             Changed: booked as 1A10, 09:10 to 10:05.

    Carrick
      10:05  Platform 2: B401 Ann Lee (step-free)
             Help off 1Z10.
             Go to the entrance (2 min): by ramp to entrance.

    CALL LIST for 2027-01-07

    Nobody to call.

    1 booking: 1 to meet, 0 to call.

    """
  expect run_on_files(booked, trains, walks) == CommandResult { exit_code: 0, stdout }
}

test "a second row that cancels a stop stops the run" with scenarios {
  booked = """
    B401,Ann Lee,07700 900401,2027-01-07,yes,0,08:45,Avonford,09:10,Carrick,10:05,1A10
    """
  trains = """
    1A10,,Avonford,,09:10,1,
    1A10,,Carrick,10:05,,2,
    1A10,,Carrick,10:05,,2,cancelled
    """
  walks = """
    Avonford,entrance,1,1,level,
    Carrick,entrance,2,2,ramp,
    """
  expect run_on(booked, trains, walks) == CommandResult {
    exit_code: 2,
    stderr: "assist: timetable: line 4: train 1A10 already has a row for this stop at Carrick, "
      + "but a stop is one row\n",
  }
}
