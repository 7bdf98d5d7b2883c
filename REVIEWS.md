# Reviews

## 9 January 2027, after "Put off a track's convoys"
**No bug was found.**

What was tried:
- Putting off, in the page: two people at once, Cancel and Escape during a slow save, a lost reply followed by an outage and a restart, a list left open past midnight, and someone else's open Rearrange.
- Other screens: a day that stops being offered while its form is open, a reload with a due day typed, Disable while a driver reports in and enters a trip, a second page of the watch, and an invited person who joins by the form. Also 2,100 random steps in Chromium, and pictures at a phone's and a laptop's width.
- The built server: calls by a visitor and by a driver, inviting or deleting an account that's in use or of higher rank, dates in the years 1 and 9999, restarts, and a board of 177 drivers with the longest texts, which took 4 ms.
- Mail, through a real SMTP connection: 23 overdue drivers, 15 of them with odd names, while the relay refused one mechanic's address as unknown or full. The other readers got every mail.

### For the owner to decide
Each of these was seen, and is allowed by NOTES.md or README.md. The worst is first. Unless it says otherwise, each starts from the ticket's four convoys, where Ann and Bo have accepted for Tue 2 March at 6:30 am.

1. **Should putting off warn about a convoy that left earlier today?** Ann and Bo leave at dawn and aren't yet logged. It rains, and at 3 pm the mechanic closes the track and puts off until the 5th. They're listed with no warning, and are moved. Moving them back doesn't help: their acceptances are gone, so "Mark as departed" is disabled, and nobody watches for them on a flooded track. The warning only starts at midnight. A list that's opened at 11:55 pm and saved at 12:05 am doesn't have it either, and ends their hold. Nor can the mechanic leave out one convoy that has been warned of.
2. **Is putting off meant to skip every convoy that's confirmed for its suggested day?** That day is always some driver's last, and Confirm starts with it chosen. On an empty board, Ann can leave from 1 to 3 March and Bo from 2 to 8 March. The mechanic confirms them without changing the day, and then puts off until the 4th. The list says "This won't be moved, since Ann can't leave on Thu 4 Mar", and has nothing to save. Any later day would do the same, until Ann changes her days, which nothing asks her to do. So the first open question in NOTES.md is the usual case, and not a rare one. The ticket's cases miss it, since their convoys are all confirmed for earlier days.
3. **Should a mechanic be able to log someone who left in a way that wasn't planned?** Today they can't, so that driver is never watched.
   - Ann leaves on the 2nd, and Bo stays behind. On the 3rd the mechanic takes Bo out. Ann goes back to waiting, and is suggested as Bo's company for the 12th. She can't be logged as going alone, since she didn't choose the 2nd, and now can't.
   - Ann leaves, and Bo withdraws his trip that afternoon. The next day she's under "Still alone", and nothing is due to leave in her name.
   - Ivy, who can leave from 1 to 8 March, says that she'll go alone on the 2nd, and goes. That afternoon Workshop says "Ivy is alone, and could join" Eve and Fay's convoy. One press of Add, with no question, cancels her day and takes her out of "Due to leave".
4. **Should the message say when someone else has just put the same convoys off?** The mechanic and the admin both list for the 6th, and the admin saves first. The mechanic is told "0 convoys were moved" and "Ann and Bo weren't put off. Check on them in Workshop", though they're on the 6th.

### What's called proved
Four slips were planted together in a copy, and `stet prove` still passed. The committed code has none of them, and README.md now says where the proofs stop.
- A mechanic's report for one driver also takes a companion off the watch.
- A track is renamed while drivers have trips on it.
- Disable deletes a trip after saying only that the driver is out on the track. The tests of People, the watch and the random weeks don't catch this one either.
- Saving a driver's contact details copies their phone number into their name.
