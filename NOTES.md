# Notes

## Open questions
None.

## Rules that always hold
Nobody can do more than their role allows:
- A **visitor** sees only the roadhouse's name and the sign-in form. Anyone can join, as a driver.
- A **driver** sees the board and the tracks. They enter, change and withdraw their own trip, accept or give up their own place, say that they'll go alone, and report themselves in. Of the watch, they see only their own standing.
- A **mechanic** can also confirm, rearrange, put off, call off and log convoys, take a trip off the board, look after the tracks, read the logbook and the watch, log a driver who goes alone, report anyone in, undo a report, give a new due day, and invite or disable drivers.
- An **admin** can also give out roles, and set the roadhouse's name and time zone.

Trips:

1. A driver is in one place at most: waiting, in one convoy, or out on one departure.
2. Nobody but the driver changes their track, their direction, their days or their vehicle, not even by renaming a track.
3. A trip is kept until its driver withdraws it, departs or is disabled, or a mechanic clears it. Anyone who loses their place in another way goes back to waiting.
4. A driver's number plate, phone and emergency contact are seen only by them, mechanics and admins.

Convoys:

5. A convoy has at least two drivers, all on the same track and in the same direction, and leaves on a day inside all their windows. One that drops to a single driver stops being a convoy.
6. Suggestions are made by taking the most pressing last day, gathering everyone who can leave then, and repeating with the rest. Anyone left alone is shown the fewest days of waiting that would bring company, or that no wait would.
7. A confirmed convoy is never regrouped automatically. Only a mechanic adds someone to it, moves it or takes someone else out, and only by an action that names that convoy or that driver.
8. Nobody accepts a place for someone else, and an acceptance only counts for the day that it was given for.
9. Putting off never brings a convoy forward, touches one on another track, or moves one that *may have left*: one in which two or more have accepted, and whose day and time have come by the roadhouse's clock.
10. Nobody is given a place on their day to go alone, unless a mechanic says that they're *still here*.

Leaving:

11. A convoy is logged with exactly the drivers who had accepted, who are just those whom the mechanic's question named. A lone driver is only logged for a day that they chose themselves. Nobody is logged for a day that hasn't come.
12. Nobody is logged on their leaving day while their track is closed, unless a mechanic says that they left before it closed.
13. A driver is *held* from the day after they were to go alone, or to leave in a convoy in which they and at least one other had accepted. Their trip and their place then stay as they are, until a mechanic acts on that driver or that convoy.

The watch:

14. Every logged driver stays on the watch until they or a mechanic report them in. Only departures from before there was a watch are left out.
15. The logbook is only ever added to. Each report, undoing and new due day goes in it, with who and when.
16. A driver who is still out after their due day is *overdue*, and is mailed about once for each departure and due day, with no plate or contacts. A crash may repeat a mail, but never lose one.

## Other rules that a user would notice
Days and text:
- Days and times go by the roadhouse's clock, whatever a phone says, and even in the hour that's repeated when daylight saving ends. Its time zone starts as South Australia's, and a change of zone counts at once.
- A name, or any other text that people type, wraps wherever it's shown, even if it has no spaces.

Tracks:
- A track is listed once, whatever its capitals, stray spaces and invisible characters, and its two ends have different names.
- A track can't be renamed or removed while anyone has a trip on it. A driver who had only chosen it in the form has to choose again.
- Drivers can gather for a closed track. On their leaving day the mechanic is asked whether they left before it closed, and "They've left" is refused, even if it closed while that question was open. From the next day on, a closure doesn't matter.

Trips:
- A last day can't be in the past, and neither day in the trip form can be more than 90 days from today, which catches a mistyped year.
- Picking another track in the trip form clears the direction. A reload after that quotes what was typed, and doesn't put it back.
- A waiting trip whose last day has passed leaves the board. Workshop lists it under "Past their last day", with its track and destination. Its driver can give it new days, and a mechanic can clear it.
- A driver in a convoy can only change their trip in ways that still fit it. Otherwise they give up their place first.
- A driver's plate and contacts are optional, and are kept from one trip to the next. The logbook shows them as they are now.
- What's typed under "For emergencies" stays in its fields whatever else changes on My trip or "Change my trip". The form says "Not saved yet" while it differs from what's saved.
- Disable asks first, naming the person. If they have a trip, it says that the trip will be deleted, that Enable won't bring it back, and whether that ends a convoy. If they're out, it says that they'll stay on the watch. If any of that changes while the question is open, nothing is done.

Being alone:
- A lone driver's card is headed "You're alone so far", since someone who could leave with them may be going with others.
- The board shows the shortest wait even if that would take somebody else's company. My trip warns of who would be stranded, and offers a longer wait that strands nobody, if there is one.
- A confirmed convoy counts as company, but a mechanic has to add the driver to it. If other waiting drivers would come as soon, they're the ones who are mentioned.
- A waiting driver can choose a day to go alone, in their window and from today on, and is still grouped. Only they and Workshop are shown it. They can take it back. Saving their trip again, taking a wait or getting a place cancels it, and losing that place doesn't bring it back.
- On that day, Add and Confirm first say by name that they may already have left, and ask whether they're still here. Confirm asks once, about all those who are ticked. An answer covers only the drivers whom it named. If anyone else being given a place has chosen today, even after the mechanic pressed, the whole request is refused.

Convoys:
- A suggestion has no size limit. The mechanic can split one by leaving drivers out, and may pick any day from today on that suits the rest. Each day says who would have to be left out.
- Moving a convoy's day asks everyone to accept again, and changing its time or its note doesn't.
- Whoever is left out, gives up a place or loses one is grouped again, so the same company may be suggested. Those who haven't accepted when their convoy leaves lose their places.
- News of a place, or of why one was lost, is shown on the board and isn't mailed.
- A convoy whose day has passed stays until a mechanic logs it for that day, moves it or calls it off. Nobody can accept a place in it or be added to it.
- Confirming or logging a convoy is refused once for any change that its question didn't open with, and the question then names the drivers as they now are. The one for logging also names who will stay behind.

Putting off:
- Under Tracks, a mechanic can put off an open or closed track's convoys to a day from tomorrow to 90 days ahead. Those in either direction that are due to leave before it are listed first, by day and then time. Each stays separate, and keeps its drivers, time and note.
- A convoy stays if it may have left, or if one of its drivers can't leave on the new day. The list gives each reason that applies, and doesn't change while it's open. If none can move, there's nothing to save.
- Saving moves just the convoys that the list said would move, if they're still on the day that it showed and neither reason to stay applies at that moment. No other change stops a move. The mechanic is told how many were moved, and which weren't.

Holds:
- A held driver can't give up their place, withdraw, change their trip, enter another or take back going alone, and nobody can disable them or clear their trip. Each refusal gives the leaving day, and says that a mechanic must first say whether they left. So do My trip, which offers none of those buttons, and Disable, which doesn't ask.
- One who was to go alone is held even past their last day, and isn't shown on the board, offered as company or given a place.
- A mechanic ends a hold by logging the departure, by moving the convoy or calling it off, by taking the driver out of it, or by saying that a lone driver didn't go. That can only be said once their day has passed.

The watch:
- Logging a departure needs a due day, from its leaving day to 30 days after. The form suggests none. Departures from before there was a watch read "Not watched".
- The watch lists the earliest due day first, and then by name, whatever its capitals. A driver's companions are all those who left with them, even any who have reported in.
- A report, that a driver arrived or turned back, asks first and covers that driver alone.
- A report is undone from its entry in the logbook, which restores the due day that it ended. That's refused if the driver has left again or has a trip, even one whose last day has passed.
- A new due day is given from the watch, for one driver. It's from today to 30 days ahead, and needs a reason.
- Mail about an overdue driver goes within an hour, or within an hour of the server coming back, to each mechanic and admin who isn't disabled and has accepted their invitation. The server looks every five minutes, and a driver who is reported in, or given a new due day, before its next look causes no mail.
- A mail that's already queued is sent whatever happens to the driver. One that can't be sent is tried until it is, unless its reader is disabled or demoted meanwhile.
