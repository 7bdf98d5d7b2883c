// Scenes start on Monday 1 March 2027, so most tests' days are in that month.
pub fn march(day: Int) -> Date {
  Date.of(2027, 2, 28)?.plus_days(day) else panic("that's within the calendar")
}

expect day_label(march(1)) == "Mon 1 Mar"
expect long_day_label(march(32)) == "Thursday 1 April"
expect days_between(march(30), march(33)) == 3
expect days_between(march(2), march(1)) == -1
