// The question that comes before a place is given to a driver on their day to go alone.
import locale
import time { Date }
import widgets/dialog
import ../../src/going_alone { LoneDriver }

// Returns the ids of the drivers who the mechanic says are still here, or none if they won't say
// so. It only asks about those of `placing` who may have left, and the server refuses any it
// missed.
pub fn ask_if_still_here(placing: List<Text>, lone: List<LoneDriver>, today: Date) -> List<Text>? {
  asked = lone.filter(it => it.day <= today and placing.has(it.driver.id)).map(it => it.driver)
  if asked.is_empty() { return [] }

  names = locale.list(asked.map(it => it.name))
  (are, were) = if asked.size == 1 { ("Is", "was") } else { ("Are", "were") }
  if not await dialog.confirm(
    "{are} {names} still here?",
    detail: "{names} {were} to go alone today, and may already have left. If so, mark them as departed instead, or nobody will watch for them.",
    accept: "They're still here",
    is_destructive: true,
  ) {
    return none
  }

  asked.map(it => it.id)
}
