import ./days { march }

// Arrangements to leave on a day of March.
pub fn leaving_at(day: Int, hour: Int, minute: Int = 0, note: Str = "") -> Arrangements {
  of_day = TimeOfDay.of(hour, minute, 0) else panic("that's a time")
  Arrangements { day: march(day), time: of_day, note }
}

pub fn at_dawn(day: Int, note: Str = "") -> Arrangements {
  leaving_at(day, 6, minute: 30, note: note)
}
