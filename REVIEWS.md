# Reviews

## 9 January 2027, after "Put off a track's convoys"
**No bug was found.**

What was tried:
- Putting off, in the page: two people at once, Cancel and Escape during a slow save, a lost reply followed by an outage and a restart, a list left open past midnight, and someone else's open Rearrange.
- Other screens: a day that stops being offered while its form is open, a reload with a due day typed, Disable while a driver reports in and enters a trip, a second page of the watch, and an invited person who joins by the form. Also 2,100 random steps in Chromium, and pictures at a phone's and a laptop's width.
- The built server: calls by a visitor and by a driver, inviting or deleting an account that's in use or of higher rank, dates in the years 1 and 9999, restarts, and a board of 177 drivers with the longest texts, which took 4 ms.
- Mail, through a real SMTP connection: 23 overdue drivers, 15 of them with odd names, while the relay refused one mechanic's address as unknown or full. The other readers got every mail.

### For the owner to decide
Each of these was seen, and is allowed by NOTES.md or README.md. The worst is first. Unless it says otherwise, each starts from the ticket's four convoys, where Ann and Bo have accepted for Tue 2 March at 6:30 am.

1. **Should putting off warn about a convoy that left earlier today?** Ann and Bo leave at dawn and aren't yet logged. It rains, and at 3 pm the mechanic closes the track and puts off until the 5th. They're listed with no warning, and are moved. Moving them back doesn't help: their acceptances are gone, so "Mark as departed" is disabled, and nobody watches for them on a flooded track. The warning only starts at midnight. A list that's opened at 11:55 pm and saved at 12:05 am doesn't have it either, and ends their hold. Nor can the mechanic leave out one convoy that has been warned of.
2. **Is putting off meant to skip every convoy that's confirmed for its suggested day?** That day is always some driver's last, and Confirm starts with it chosen. On an empty board, Ann can leave from 1 to 3 March and Bo from 2 to 8 March. The mechanic confirms them without changing the day, and then puts off until the 4th. The list says "This won't be moved, since Ann can't leave on Thu 4 Mar", and has nothing to save. Any later day would do the same, until Ann changes her days, which nothing asks her to do. So the first open question in NOTES.md is the usual case, and not a rare one. The ticket's cases miss it, since their convoys are all confirmed for earlier days.
3. **Should a mechanic be able to log someone who left in a way that wasn't planned?** Today they can't, so that driver is never watched.
   - Ann leaves on the 2nd, and Bo stays behind. On the 3rd the mechanic takes Bo out. Ann goes back to waiting, and is suggested as Bo's company for the 12th. She can't be logged as going alone, since she didn't choose the 2nd, and now can't.
   - Ann leaves, and Bo withdraws his trip that afternoon. The next day she's under "Still alone", and nothing is due to leave in her name.
   - Ivy, who can leave from 1 to 8 March, says that she'll go alone on the 2nd, and goes. That afternoon Workshop says "Ivy is alone, and could join" Eve and Fay's convoy. One press of Add, with no question, cancels her day and takes her out of "Due to leave".
4. **Should the message say when someone else has just put the same convoys off?** The mechanic and the admin both list for the 6th, and the admin saves first. The mechanic is told "0 convoys were moved" and "Ann and Bo weren't put off. Check on them in Workshop", though they're on the 6th.

### What's called proved
Four slips were planted together in a copy, and `stet prove` still passed. The committed code has none of them, and README.md now says where the proofs stop.
- A mechanic's report for one driver also takes a companion off the watch.
- A track is renamed while drivers have trips on it.
- Disable deletes a trip after saying only that the driver is out on the track. The tests of People, the watch and the random weeks don't catch this one either.
- Saving a driver's contact details copies their phone number into their name.

## 9 January 2027, a second look
**One small bug was found.** This review went where the one above didn't.

What was tried:
- My trip: both of its forms filled in at once, a trip changed from two devices, and Back, a link or a reload after picking another track.
- Chromium with real keys and clicks, against the built server: from joining to a new due day, a row of the watch that moves under its dialog, typing before the script has come over a slow link, and Back after signing out.
- Other screens: odd addresses for the logbook and the board, a convoy a week after it was confirmed, a track that's closed while someone edits it or renamed with a lost reply, two admins who demote each other, a session that ends under a dialog, and Workshop in dark mode at 320 pixels.
- Size: a convoy of 150 was confirmed, logged and watched. A logbook of 10,000 departures was listed in 16 ms, and the server restarted on it in 0.1 s.
- The server: a kill, a second server on the same data, a data file that's cut short (it refuses to start), an ADMIN_EMAIL that's a driver's or isn't an address, and the night that daylight saving ends.
- Overdue mail, in scenes: a full disk at midnight, a relay that stalls before a power cut, and a clock that's 20 days ahead and then put right. No mail was lost.

### Bugs
1. **"Put me on the board" wipes the emergency details that were typed beside it.**
   - Input: Ann joins and opens My trip, which shows the trip form and "For emergencies" side by side. She fills in both, with the plate "S123-ABC", the phone "0491 570 156" and the contact "Joan, 0491 570 006". Then she presses "Put me on the board".
   - Right answer: her details are saved, or are still in their fields for "Save my details". That form is still on her screen, she didn't cancel it, and it's what the roadhouse would use if she went missing.
   - What it did: the trip was saved, the three fields were emptied, and the server had none of them. A notice said "This page has changed, and your text may not have been saved", and quoted them in one piece. So she's warned, but has to enter them all again. This was seen in scenes and on the built server.
   - It's easier to miss on a later trip. If she types "Sam, 0491 570 157" over Joan, the field goes back to Joan, and so still looks filled in. Her typing is also wiped, with the same notice, if the mechanic marks her convoy as departed meanwhile.

### For the owner to decide
Each of these was seen, and isn't ruled out by NOTES.md or README.md. The worst is first. Each starts on an empty board on Mon 1 March.

1. **Should "Past their last day" say which track each driver chose?** Ann is for the Birdsville Track and Bo for the Tanami Road, both on 1 March only. On the 2nd, Workshop lists them and says "They may have gone on alone". But neither that list, their details nor any other of the mechanic's screens says where they were going, so nobody would know where to look. Removing the Tanami Road is also refused, since "Drivers have trips on this track", and the mechanic can't tell whose trip to clear.
2. **Should someone count as company for a day after they've said that they'll go alone?** Ivy can leave from 1 to 8 March, and says that she'll go alone on the 2nd. Jo can leave from the 5th to the 8th. Jo is told "You could leave together on Monday 8 March", with only Ivy, who means to be gone before Jo is ready. Nothing tells Jo that.
3. **Should the wait that strands nobody count confirmed convoys?** Eve and Fay are confirmed for the 6th. Ann can leave from 1 to 3 March, Bo from the 5th to the 20th, and Cy from the 15th to the 20th. Ann is offered 2 days, which "would leave Cy alone", or else 12 days. She isn't told that 3 days would bring Eve and Fay's convoy, in which the mechanic could find her a place.
4. **Should "Take me off the board" say that it ends a convoy?** Ann and Bo have both accepted. Ann is only asked "Take your trip off the board?", and Bo is then alone. "Give up my place" and Disable both warn of that.
5. **Should the usual way of logging a convoy be refused once?** The mechanic has Workshop open while Ann and Bo accept for today. A quarter of an hour later they press "Mark as departed", give a due day and press "They've left". The answer is "That wasn't saved, because this has changed since you opened it", though nothing changed after the dialog opened. A second press works, but until then nobody is watched.
