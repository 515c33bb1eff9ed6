import error

fn day(text: Str) -> Date { Date.parse(text) else panic("that's a date") }

fn nights(check_in: Str, check_out: Str) -> Int {
  Stay(day(check_in), day(check_out), today: day("2028-02-27")).nights
}

expect nights("2028-02-27", "2028-02-28") == 1
expect nights("2028-02-27", "2028-03-05") == 7
expect nights("2028-02-27", "2029-02-27") == 366
expect nights("2028-02-27", "2029-02-28") fails error.Error { status: 400, .. }
expect nights("2028-02-27", "2028-02-27") fails error.Error { status: 400, .. }
expect nights("2028-03-05", "2028-02-27") fails error.Error { status: 400, .. }
expect nights("2028-02-26", "2028-02-28") fails error.Error { status: 400, .. }
