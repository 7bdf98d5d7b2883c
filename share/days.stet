// Counting days, and writing them as the roadhouse's blackboard would.
import time { Date, TimeOfDay }
import zone

pub table TimeZone   | label: Str                            | id: Str {
  south_australia    | "South Australia"                     | "Australia/Adelaide"
  northern_territory | "Northern Territory"                  | "Australia/Darwin"
  western_australia  | "Western Australia"                   | "Australia/Perth"
  queensland         | "Queensland"                          | "Australia/Brisbane"
  south_east         | "New South Wales, Victoria, Tasmania" | "Australia/Sydney"
  eucla              | "Eucla and the western Nullarbor"     | "Australia/Eucla"
}

pub fn days_between(from: Date, to: Date) -> Int { to.day_number() - from.day_number() }

// Gives "Mon 1 Mar".
pub fn day_label(day: Date) -> Text { zone.format("%a %-d %b", day.start_of_day()) }

// Gives "Monday 1 March".
pub fn long_day_label(day: Date) -> Text { zone.format("%A %-d %B", day.start_of_day()) }

// Gives "6:30 am".
pub fn time_label(of_day: TimeOfDay) -> Text {
  zone.format("%-I:%M %P", time.date(Moment.epoch()).at(of_day))
}
