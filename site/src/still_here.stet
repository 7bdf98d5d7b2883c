// The question that comes before a place is given to a driver on their day to go alone.
import locale
import widgets/dialog
import ../../share/parties { Driver }

// Returns the ids of the drivers who the mechanic says are still here, or none if they won't say
// so. It asks nothing if there are none. The server checks this as well.
pub fn ask_if_still_here(asked: List<Driver>) -> List<Text>? {
  if asked.is_empty() { return [] }

  names = locale.list(asked.map(it => it.name))
  (is_or_are, was_or_were) = if asked.size == 1 { ("Is", "was") } else { ("Are", "were") }
  if not await dialog.confirm(
    "{is_or_are} {names} still here?",
    detail: "{names} {was_or_were} to go alone today, and may already have left. If so, mark them as departed instead, or nobody will watch for them.",
    accept: "They're still here",
    is_destructive: true,
  ) {
    return none
  }

  asked.map(it => it.id)
}
