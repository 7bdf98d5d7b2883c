// How a driver stands once they've left.

// The furthest that a due day can be from the leaving day, or a new one from the day it's given.
pub const max_days_due = 30
