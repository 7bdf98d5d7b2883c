# Notes

## Open questions
None.

## Rules that always hold
Who may do what:
- A **visitor** sees only the roadhouse's name and the sign-in form. Anyone can join, as a driver.
- A **driver** sees the board and the tracks. They enter, change and withdraw their own trip, accept or give up their own place, say that they'll go alone, and report themselves in. Of the watch, they see only their own standing.
- A **mechanic** can also confirm, rearrange, put off, call off and send off convoys, take a trip off the board, look after the tracks, read the logbook and the watch, log a driver who goes alone, report anyone in, undo a report, give a new due day, and invite or disable drivers.
- An **admin** can also give out roles, and set the roadhouse's name and time zone.

Convoys:
1. Every convoy leaves on a day inside all its members' windows, on the same track and in the same direction.
2. Suggestions are made by taking the most pressing last day, gathering everyone who can leave then, and repeating with the rest.
3. Anyone left alone is shown the fewest days of waiting that would bring company, or that no wait would.
4. A confirmed convoy is never regrouped automatically. Only a mechanic adds someone to it, moves it or takes someone else out, and only by an action that names that convoy or that driver.
5. A convoy has at least two drivers. One that drops to a single driver stops being a convoy.
6. Only a mechanic confirms a convoy or marks it as departed.
7. Nobody accepts a place for someone else, and nobody is held to a day that they didn't accept.
8. Nobody is recorded as departed in a convoy unless they accepted, and everyone who had accepted is recorded. They're just the drivers whom the mechanic's question named. Nobody is recorded for a day that hasn't come. The logbook is only ever added to.
9. Once a convoy's day has passed with two or more drivers accepted, only a mechanic's action on that convoy can keep any of them out of the logbook.
10. No convoy or lone driver is logged on their own day on a closed track, unless a mechanic says that they left before the closure.

Drivers:

11. A driver is on the board once at most, either waiting or in one convoy.
12. Nobody but the driver changes their track, their direction, their days or their vehicle, not even by renaming a track.
13. A driver's number plate, phone and emergency contact are seen only by them, mechanics and admins.
14. A trip is kept until its driver withdraws it, departs or is disabled, or a mechanic clears it. Anyone who loses their place in another way goes back to waiting.

The watch:

15. Every logged driver stays on the watch until they or a mechanic report them in. Nothing else removes them. Only departures from before there was a watch are left out.
16. Nobody is out twice, or both out and on the board.
17. Each report, undoing and new due day is added to the logbook, with who and when.
18. An overdue driver is mailed about once for each departure and due day, with no plate or contacts. A crash may repeat a mail, but never lose one.

Going alone:

19. Nobody is logged as going alone except for a day that they chose themselves.
20. Once that day has passed, the driver's trip stays as it is until a mechanic logs them or says that they didn't go.
21. Nobody is given a place on their day to go alone, unless a mechanic says that they're still here.

Putting off:

22. Only a mechanic or an admin can put convoys off.
23. Putting off never brings a convoy forward, and never touches one on another track.
24. Putting off never moves a convoy that may have left: one in which two or more have accepted, and whose day and time have come by the roadhouse's clock.

## Other rules that a user would notice
- Anyone with an email address may join and see the board, with each lone driver's name, vehicle, track and days.
- "Today" is the date at the roadhouse, whatever a phone says. The time zone starts as South Australia's. "Today" follows a change of zone at once, for holds and for being overdue.
- A last day can't be in the past, and neither day in the trip form can be more than 90 days from today, which catches a mistyped year.
- A waiting trip whose last day has passed leaves the board. Workshop lists it under "Past their last day", with its track and destination. Its driver can give it new days, and a mechanic can clear it, unless they're held.
- A suggestion has no size limit. The mechanic can split a large one by leaving drivers out, who are then grouped again.
- The board shows a lone driver the fewest days of waiting, even if that would take somebody else's company. Their own screen warns of who would be stranded, and offers a longer wait that strands nobody, if there is one.
- The mechanic confirms a convoy before its drivers accept. It leaves with those who have accepted, if there are at least two.
- The mechanic may pick any day from today on that suits the whole convoy. When confirming, each day says who would have to be left out, and only a change that the dialog didn't open with stops the answer. Moving the day asks everyone to accept again, and changing the time or the note doesn't.
- Under Tracks, a mechanic can put off an open or closed track's convoys to a day from tomorrow to 90 days ahead. Those in either direction that are due to leave before it are listed first, by day and then time. Each stays separate, keeps its drivers, time and note, and is asked to accept again. The track and the waiting drivers stay as they were.
- A convoy is listed as staying if it may have left, or if one of its drivers can't leave on the new day. The list gives each reason that applies, and the rest still move. Whether its time has come goes by what the clock shows, even in the hour that's repeated when daylight saving ends.
- That list doesn't change while it's open. Saving moves just the convoys that it said would move, if they're still on the day that it showed and neither reason to stay applies at that moment. Otherwise a new time, note, acceptance or driver doesn't stop a move. The mechanic is told how many were moved, and which of the list weren't. If none can move, there's nothing to save.
- A confirmed convoy counts as company for someone who is alone, but a mechanic has to add them. If other waiting drivers would come as soon, they're the ones who are mentioned.
- A driver in a convoy whose place isn't held can change their trip, but only in ways that still fit it. Otherwise they give up their place first.
- Someone who gives up a place stays on the board, so the same company may be suggested again.
- A convoy's last driver goes back to waiting, is told why, and is grouped again.
- A convoy whose day has passed stays until a mechanic says that it left on that day, moves it or calls it off. Nobody can accept a place in it or be added to it.
- If two or more had accepted a place in such a convoy, their places are held until then, or until a mechanic takes them out. They can't give up their place, withdraw, change their trip or enter another, and nobody can disable them. Each refusal gives the convoy's day and says that a mechanic must first say whether it left, as does My trip, which offers none of those buttons. A driver who hadn't accepted is free, and so is everyone on the convoy's own day.
- Drivers who haven't accepted when their convoy leaves go back to waiting.
- Drivers can gather for a closed track, but no convoy is sent down it. On a convoy's own day the mechanic is asked instead whether it left before the track closed, and only that answer logs it. "They've left" is refused, even if the track closed while that question was open. From the next day on, a closure doesn't matter.
- A track can't be renamed or removed while anyone has a trip on it, since they chose their direction by its names. A driver who had only chosen it in the form has to choose again.
- Picking another track in the trip form clears the direction. A reload after that quotes what was typed, and doesn't put it back.
- A track is listed once, whatever its capitals, stray spaces and invisible characters, and its two ends have different names.
- A driver's plate and contacts are optional, and are kept from one trip to the next. The logbook shows them as they are now.
- What's typed under "For emergencies" stays in its fields whatever else changes on My trip, and on "Change my trip", which shows the same form. Only "Save my details" saves it, and the form says "Not saved yet" while it differs from what's saved. It isn't kept on the device, so a reload loses it, and going to any other screen may too.
- A lone driver's card is headed "You're alone so far", since someone who could leave with them may be going with others.
- A name, or any other text that people type, wraps wherever it's shown, even if it has no spaces.
- News of a place, or of losing one, is shown on the board and isn't mailed.
- Disable asks first, naming the person. If they have a trip, it says that the trip will be deleted, that Enable won't bring it back, and whether that ends a confirmed convoy. If they're out, it says that they'll stay on the watch. If any of that changes while the question is open, nothing is done. For a driver whose place is held, it gives the refusal and doesn't ask.
- The question that logs a convoy names who will be logged and who will stay behind. A change from before it opened doesn't stop the answer, if the page had shown it. Any other change does, once, and the question then names the drivers as they now are.
- Logging a departure needs a due day, from its leaving day to 30 days after. The form suggests none. A driver is overdue from the day after theirs. Departures from before there was a watch read "Not watched".
- A driver who is out can't enter a trip. A report, that they arrived or turned back, asks first and covers that driver alone.
- Undoing a report restores the due day that it ended. It's refused if the driver has left again or has a trip, even one whose last day has passed, which a mechanic can clear first.
- A new due day is for one driver who is out, is from today to 30 days ahead, and needs a reason.
- The watch lists the earliest due day first, and then by name, whatever its capitals. A driver's companions are all those who left with them, even any who have reported in. The logbook gives times by the roadhouse's clock.
- Within an hour of a driver becoming overdue, or of the server coming back, every mechanic and admin is mailed, unless they're disabled or have yet to accept their invitation. The server looks every five minutes, and a driver who is reported in, or given a new due day, before its next look causes no mail. A mail that's already queued is sent whatever happens to the driver. One that can't be sent is tried until it is, unless its reader is disabled or demoted meanwhile. Undoing a report doesn't repeat a mail for the same due day. Nobody calls for help automatically.
- A waiting driver can choose a day to go alone, in their window and from today on, and is still grouped. Only they and Workshop are shown it. They can take it back. Saving their trip again, taking a wait or getting a place cancels it, and losing that place doesn't bring it back.
- On that day, Add and Confirm first say by name that they may already have left, and ask whether they're still here. Confirm asks once, about all those who are ticked. An answer covers only the drivers whom it named. If anyone else being given a place has chosen today, even after the mechanic pressed, the whole request is refused. Before that day, nothing is asked.
- From that day a mechanic can log them. From the next they're held as a convoy's drivers are, even past their last day, and aren't shown on the board, offered as company, given a place or cleared. Only then can a mechanic say that they didn't go, which leaves them waiting.
