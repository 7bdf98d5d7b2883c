// The question that comes before a place is given to a driver on their day to go alone.
import locale
import time { Date }
import widgets/dialog
import ../../src/going_alone { LoneDriver }

// Returns the ids of the drivers who the mechanic says are still here, or none if they won't say
// so. It only asks about those of `placing` who may have left. The server checks this as well.
pub fn ask_if_still_here(placing: List<Text>, lone: List<LoneDriver>, today: Date) -> List<Text>? {
  asked = lone.filter(it => it.day <= today and placing.has(it.driver.id)).map(it => it.driver)
  if asked.is_empty() { return [] }

  names = locale.list(asked.map(it => it.name))
  (is_or_are, was_or_were) = if asked.size == 1 { ("Is", "was") } else { ("Are", "were") }
  if not await dialog.confirm(
    "{is_or_are} {names} still here?",
    detail: "{names} {was_or_were} to go alone today, and may already have left. If so, mark them as departed instead, or nobody will watch for them.",
    accept: "They're still here",
    is_destructive: true,
  ) {
    return none
  }

  asked.map(it => it.id)
}
