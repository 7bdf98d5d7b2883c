// How a driver stands once they've left.
import time { Date }
import unicode
import ./days { days_between }

// The furthest that a due day can be from the leaving day, or a new one from the day it's given.
pub const max_days_due = 30

pub table Ending | label: Str {
  arrived        | "arrived"
  turned_back    | "turned back"
}

pub data Progress { due: Date, ending: Ending? = none }

pub fn Progress.is_out(self) -> Bool { @ending is none }

pub fn Progress.days_overdue(self, today: Date) -> Int {
  claim result == if @ending is none { max(0, today.day_number() - @due.day_number()) } else { 0 }

  if @is_out() and today > @due { days_between(@due, today) } else { 0 }
}

pub type Explanation = Text where not unicode.trim(it).is_empty(), "Give a reason."

// What can be added to a logbook entry about one of its drivers.
pub type News = reported(Ending) | undone | new_due(due: Date, reason: Explanation)

pub fn Progress.after(self, news: News) -> Progress {
  match news {
    :reported(ending) => Progress { ..self, ending }
    :undone => Progress { ..self, ending: none }
    :new_due(due, _) => Progress { ..self, due }
  }
}
