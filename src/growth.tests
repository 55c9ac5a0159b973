import ./helpers { new_year }

fn rate_of(amount: Int, years: Int) -> Text {
  Growth { amount, since: new_year(2020), until: new_year(2020 + years) }.rate().text()
}

expect rate_of(100, 4) == "25.0"
expect rate_of(100, 1) == "99.8"  // 2020 had 366 days.
expect rate_of(-30, 4) == "-7.5"
expect rate_of(0, 2) == "0.0"

test "the largest growth in the shortest time" {
  until = new_year(2020).plus_days(1) else panic("that's a date")
  expect Growth { amount: 1_000_000_000, since: new_year(2020), until }.rate() == 365_250_000_000
}
