import ./examples { timetable_of }

test "a place is called a platform if it looks like one" {
  expect ["4a", "B", "footbridge"].map(name => place(timetable_of(""), Name("A"), Name(name)))
    == ["platform 4a", "platform B", "footbridge"]
}

test "an entry is wrapped, and can't be broken by what's in a cell" {
  expect entry("09:00", "A\nB", ["{"x".repeat(69)} y z\u{1b}"])
    == "  09:00  A\u{fffd}B\n         {"x".repeat(69)} y\n         z\u{fffd}\n"
}

expect heading("A\nB") == "\nA\u{fffd}B\n"
