# Reviews

## January 8, 2027, at ffec217
I found four bugs, all on the page or in the client search. None double-books a stylist or a chair, or changes what's saved without a confirmation.

Each case below is in the tests' salon, on Monday, March 1, with two chairs unless it says otherwise. A Cut is 30 minutes of work, and a Color is 30 of work, 45 of waiting and 45 of work. *Cleo's visit* is a Color with Sam at 10:00, and then a Cut with Tia at 12:00.

### Bugs, worst first
**1. A note that's being typed is dropped without a question.**
- Input: at 9:00, a receptionist opens Dev's 10:00 Cut and types "6N plus 20vol" in Note. Without pressing Save note, she presses Move, picks a time and presses Move it.
- Right answer: she's asked first, as she is for Escape and Close, or the typing is kept. NOTES.md says, "A dialog with unsaved changes asks before it closes, unless its own Cancel is pressed."
- What it did: nothing asked or warned, and the moved appointment's note is empty. I saw this in a scene, and in Chromium with the built server. The text only turns up, outside the note, if she later presses Day.
- "Phone and other visits" closes it without asking too. So does canceling the rest of a visit from a part that has ended, though that part stays in the book. There a notice quotes the text.

**2. The Move screen gives a part the stylist of another part.**
- Input: at 11:40, a receptionist opens the Cut of Cleo's visit and presses Move visit. The screen has Sam for the Color and Tia for the Cut. Another desk then finishes the Color, or cancels just that part.
- Right answer: the Cut's stylist is still Tia, since nobody chose another. NOTES.md says, "Move begins with the same stylist."
- What it did: the Cut's stylist became Sam, and only Sam's times were offered. Her first try is stopped because the visit has changed, with no word of the stylist. Her second saved the Cut with Sam at 11:40. The offer and the question do name Sam, so a careful reader would catch it.

**3. A phone number isn't found if its punctuation has spaces around it.**
- Input: Dev's number is "555 0142". Search Clients for "555 - 0142" or "555 / 0142". The booking form's suggestions do the same: "030 / 1234567" and "( 030 ) 1234567" don't find "030 1234567".
- Right answer: Dev is found, as he is by "555-0142". NOTES.md says, "A search by phone number ignores its punctuation."
- What it did: it found nobody. The desk may then add him again, and clients can't be merged.

**4. "Book anyway" doesn't ask again when there's a new overlap.** This one is rare.
- Input: with four chairs, a receptionist books a Color with Sam on Tuesday at 9:00 for Cleo, a returning client. Just as she presses Book it, another desk books Cleo a Cut with Tia at 9:00, so she's asked "Book Cleo anyway?". While that's open, the other desk books Cleo a second Cut, at 10:00. Five seconds later she presses Book anyway.
- Right answer: she's asked again, with both Cuts. NOTES.md says, "If there's something new to warn of by the time that the desk confirms, they're asked again."
- What it did: the question named only the 9:00 Cut, and the Color was booked over both.

### For the owner to decide
These work as NOTES.md or README.md says. I tried each, and each could hurt someone.
- **Should a later part get a new stylist without restarting the part that's under way?** Tia stops taking bookings at 11:20, so Cleo's Cut needs rebooking. Move only offers to begin her whole Color again. Taking the first offer saved it as 11:20–13:20, and the 80 minutes that she'd had left the book. The ways round are to wait until the Color ends, or to cancel the Cut and book it afresh.
- **Should finishing early keep a visit together?** This is the open question in NOTES.md. With one chair, finishing Cleo's Color at 11:55 frees her chair until 12:00, and makes the Cut a separate booking. That's so even though five minutes is an allowed pause.
- **Should a start be held while the desk types?** Dev's Cut is finished at 10:22:41, and Sam's next client is at 10:52. A Cut at 10:22 is offered, but 25 seconds later it's refused as past, and the next is at 11:22. So the walk-in that Finish now is for can still be turned away.
- **Should a new client who matches one on record be questioned?** Typing Cleo's name and number without picking the suggestion makes a second Cleo. She was booked twice at 9:00 with no warning, and the two records can't be merged.
- **Should changing the time zone reopen what has ended?** After a change from UTC to New York, a Cut that had been finished could be canceled, which deletes it and its note.
- **Is the salon always shut while the clocks change?** In New York on March 14, 2027, one stylist was given half-hour Cuts at 1:45, 2:15 and 3:00. The second is at a time that doesn't exist, and the other two overlap.
- **Should a very short appointment be easier to open?** One that's finished after a minute is 2 pixels tall, with no name. On a phone it looks like the edge of the next card.

### What I tried that held
- **Offers.** On 28 random days with time off, visits, moves and canceled parts, 549 lists of offers matched a brute-force model that I wrote from NOTES.md, in order and in idle time. Each booking was sent three times at once, and just one was accepted.
- **Finishing.** Two finishes and a cancellation at once, a double click, a finish while offline or from the booking screen's preview, and a restart after finishing part of a visit.
- **The server.** A stranger, a repeated request, two owners demoting each other, and a kill while four desks were booking, which lost none of the 290 confirmed bookings.
- **Size.** With 20 stylists, 58,400 appointments and as many clients, a search, a visit's offers, 62 days of time off and saving the salon's settings each took under 300 ms. The years 0 and 9999 and absurd page numbers did no harm.
- **The page.** A note typed through a three-minute outage, dates typed by keyboard on a slow line, emptying the rebooking list's last page, and the Waiting card and Finish now as a minute turns.

If a treatment is deleted while the booking form is open, the form closes, and the notice only says that the page has changed. Canceling is as vague if another desk finishes the appointment while its question is open. Nothing wrong is saved, so I haven't counted those.

## January 8, 2027, at e3f9e60
This second review looked where the first didn't: accounts, the owner's forms, time off, a slow line, printing, mail and the data folder. I found four more bugs, all on the page. None double-books a stylist or a chair. The code hasn't changed, so the four above are still open. The treatments and stylists are as above.

### Bugs, worst first
**1. On a slow line, a returning client can be booked twice.**
- Input: each request takes 2 or 3 seconds. The desk picks a Cut with Tia on Tuesday at 9:00, picks Cleo from the suggestions and presses Book it. Before anything has happened, she presses Escape, which closes the form. She picks 9:35 instead, and presses Book it.
- Right answer: Cleo has one Cut. Either the form stays open until the answer comes, as it does for a new client, or closing it stops the booking.
- What it did: Cleo has Cuts at both 9:00 and 9:35. The form closed with no sign that a booking was still on its way, and "Cleo is booked for 9:00" only came after the second press. If the desk has begun another client's form instead, that closes by itself, and a notice quotes her typing. I saw both in Chromium with the built server.

**2. The browser's Back button drops a note without a question.** This is like the first review's bug 1, but it reaches stylists and another dialog too.
- Input: Sam goes from Your account to Day, opens Dev's Cut, types "6N plus 20vol" in Note, and presses Back.
- Right answer: he's asked first, or the typing is kept, as the treatment editor's is. NOTES.md says, "A dialog with unsaved changes asks before it closes, unless its own Cancel is pressed."
- What it did: nothing asked or warned, and the note is empty. The text only turns up, in a notice, if he goes back to Day. I saw this in a scene, and as the owner in Chromium. "Add time off" closes without asking too.

**3. A printed day leaves out stylists.**
- Input: Ava, Bea, Sam, Tia, Uma and Zoe are working, and Zoe has a client at 10:00. Print the Day screen from Chromium on upright A4.
- Right answer: all six columns are there, smaller or on a second sheet. Nothing promises printing, but the page has styles for it, and a sheet that lacks a client is misleading.
- What it did: it printed one sheet, with half of Uma's column and nothing of Zoe, her client or the chairs.

**4. A slow cancellation closes another client's appointment.** This one is rare.
- Input: the desk cancels Cleo's Color, and the first reply after "Cancel it" takes 8 seconds. Meanwhile she presses Escape, opens Dev's Cut and types "6N" in Note.
- Right answer: Dev's appointment stays open, or she's asked first, by the same line of NOTES.md.
- What it did: in a scene, it closed by itself when Cleo's was canceled, and the note wasn't saved. A notice quotes the text.

### For the owner to decide
I tried each of these, and each could hurt someone. NOTES.md allows all but the first, which it doesn't mention.
- **Should disabling an owner end the invitations that they sent?** Bo invites a second address of his own as an owner, and is then disabled. His link still worked, and the new account disabled the owner who had disabled him. People does list it as Invited, but doesn't say by whom.
- **How does the desk deal with a stylist who is sick?** Time off for Monday to Wednesday is refused if Sam has one client on any of those days, and the refusal names only the first such day. So he can be booked until those clients are moved, and none is on the rebooking list. It's refused even if his only client has already left that morning, with "Sam is needed by a client then".
- **Should canceling a middle part warn that the chair goes?** With one chair, Cleo's Color is under way, with a Cut at 12:00 and a third part at 12:30. The question was just "Cancel Cleo's Cut?", and a walk-in was then given her chair from 12:00 to 12:30. Finishing does warn of this, and README.md says that the desk is warned before a client "loses their chair partway through".
- **Should canceling say that it deletes a note?** Sam saved "Allergic to PPD" while the desk's question was open. The question didn't change, and canceling deleted the note. A client's record has nowhere else to keep one.
- **Should a lunch be skipped on a day that's already covered?** Sam has Tuesday off, and then adds lunch for Monday to Wednesday. When the day off is removed, Tuesday has no lunch, and he was booked at 12:00.

### What I tried that held
- **The data folder.** I cut short, emptied, removed and flipped a bit in each file that held data. The server either started with all 100 clients or refused to start. It also refused a missing folder with DATA_THERE, and didn't start on one that was in use.
- **Upgrading.** A booking from the release before visits was kept, and could be moved. That release refuses the data once it has a visit, though not before.
- **Mail,** through a relay on this machine: a rejected address among good ones, 25 invitations in a row, and a kill while the relay was down, after which the invitation still came. A rejected address just shows as Invited.
- **Accounts.** Inviting an address that's taken, a disabled person's link, demoting or disabling someone whose screen is open, Back after signing out, and signing in again with a form half typed. ADMIN_EMAIL doesn't take over an account that exists.
- **Two people editing** one treatment, stylist, client or note. Neither's change was lost without a question.
- **Lost replies** to a booking, a move and a cancellation. A stylist's countdown stops while offline, but a notice says that the page is out of date.
- **Odd input and size.** Accents and curly apostrophes in a search, all 519 time zones, and wrong addresses. With 20 stylists booked solid for 30 days, the four-week search for a visit took under 70 ms.

I couldn't try out/backup, the Dockerfile or the verifying in `stet release --verify`, since this copy of Stet lacks their tools.
