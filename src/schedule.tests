import ./newsroom { march }

fn at(text: Str) -> Moment { time.parse(text) else panic("not a time") }

expect beginning(march(1)) == at("2027-02-28T10:00:00Z")
expect not has_ended(march(1), at("2027-03-02T11:59:59Z"))
expect has_ended(march(1), at("2027-03-02T12:00:00Z"))
expect is_over_a_week_away(march(9), at("2027-03-01T09:59:59Z"))
expect not is_over_a_week_away(march(9), at("2027-03-01T10:00:00Z"))
