# Notes

## Rules that always hold
A *visit* is two or three treatments that were booked together. Each *part* is an appointment, with its own stylist.

1. A stylist is never needed by two clients in the same minute, even when two receptionists book at once. Nor are they needed during their time off.
2. Every client has a chair through all their stages, waiting included. For a visit they have exactly one, from its first minute to its last.
3. Nothing is booked or moved into the past, outside the stylist's hours, or into a minute that the salon's clock skips, waiting and pauses included.
4. Editing or deleting a treatment, or changing a stylist, never changes an appointment that's already booked.
5. A change to an appointment leaves every one outside its visit, and all time off, as they were. A note changes no other appointment at all.
6. A move keeps an appointment's stages, client and note. It never loses the appointment, or leaves it in two places.
7. Finishing keeps an appointment's start, client, stylist and note, and every minute that has passed. It never makes it longer, and changes no other appointment's times.
8. Once an appointment has ended, only its note can change.
9. Nobody books a treatment that has changed since they saw it. Nobody moves, cancels or finishes an appointment whose day, start, end or stylist has. Nor is any of a visit moved or canceled if that's so of one of its parts, or one has been canceled.
10. A visit is booked or moved whole or not at all, even when two receptionists act at once. Its parts stay in order, on one day, for one client, with only pauses of 0, 5, 10 or 15 minutes between them.
11. An appointment's client and stylist stay on record.
12. The rebooking list has every appointment that needs rebooking, once, and no other. One *needs rebooking* if it hasn't ended, and either its stylist takes no bookings or any minute of it, waiting included, is outside their hours for that day.
13. What's typed in a dialog is never lost without a question, unless the person cancels. A late reply never closes something that was opened since.
14. A visitor sees only the sign-in form. Nobody joins without an invitation, or by one whose sender has since been disabled or demoted.
15. A stylist never learns a phone number, or another stylist's bookings. Of a visit, they see only their own parts, which look like ordinary appointments.
16. Each person sees and does only this:

| | Stylist | Receptionist | Owner |
|-|-|-|-|
| See a day's timeline, with clients' names and notes | Their own | Everyone's | Everyone's |
| Write an appointment's note, and add or remove time off | Their own | Everyone's | Everyone's |
| Book, move, cancel and finish appointments | No | Yes | Yes |
| See the rebooking list and its total, and a client's overlapping appointments | No | Yes | Yes |
| See and edit the clients, with their phone numbers | No | Yes | Yes |
| See the treatments and the stylists' hours | No | Yes | Yes |
| Set the chairs, the treatments and the stylists | No | No | Yes |
| Invite people, see their addresses and give roles | No | No | Yes |

## Other rules
### The salon
- Times are those on the salon's own clock, in the time zone that the owner sets. Changing the zone leaves a 10:00 appointment at 10:00. Hours don't run past midnight.
- The minutes that the clock skips count as idle time, and can be time off. A booking in them is refused with the reason that the clocks change then.
- Taking away a chair that's needed is refused, with the day and time that need it, until those appointments are moved or canceled.
- A treatment has 1 to 12 stages, of which at least one is working. A stage lasts from 1 minute to 8 hours. Stages may share a name, but not an id. If an older release saved some that do, the treatment can be booked, and saving it in the editor mends it.
- A stylist needn't have an account, and an account of any role can be linked to one stylist, so an owner who cuts hair is told who is next too. A stylist who leaves stops taking bookings, and keeps their appointments.
- Any owner can disable or demote another. Then each unaccepted invitation that the other was the last to send is withdrawn for good. So is each from a release that didn't save its sender, whichever owner it is. Someone who has only been invited as an owner doesn't count as one for this.

### Offers
- One stage can start in the very minute that another ends, so time for cleaning up has to be part of a stage. A client may wait through the stylist's time off. A visit's pause needs no stylist, and needn't be in anyone's hours.
- Starts are offered every five minutes, and also at the first and last minute of each stretch in which the treatment or visit fits. The present minute doesn't begin a stretch, so at 9:21 on a free morning the first offer is 9:25. It's 9:21 only if the treatment wouldn't have fitted at 9:20, or won't fit at 9:22.
- Idle time is the minutes from now on, between a stylist's first and last work of the day, in which they're neither working nor on time off. An empty morning or evening isn't idle.
- Offers go by least added idle time, summed over the stylists, then least total pause, then fewest stylists, then most work while other clients wait, and then whether any of it touches other work. A visit's own parts aren't other work. Last come the parts' times, in order, and then their stylists' names.
- For "Anyone", a single treatment is offered with each stylist, and so is the only part of a visit that's left to move. A visit is offered once at each start, in its best arrangement of stylists and pauses, and "Starting" applies to its first part.
- A visit's parts go in the order that the desk gives, and treatments may repeat. "Add a treatment" is directly under the treatments, at any width. An offer gives each part's time and stylist, any pause, and the end, and its preview shows every stylist involved.
- If nothing fits, the next day with room in the following four weeks is suggested.

### Booking
- A name that's typed makes a new client, unless a suggestion is picked. Clients can be edited, but not merged or deleted. A search by phone number ignores its punctuation, unless that stands alone.
- The note that's typed goes on every part of a visit. Afterwards each part's note is its own.
- A start that passes while the desk is typing is refused, like any in the past. A visit's refusal names the part or pause that no longer fits, or the treatment that has been edited or deleted.
- If the owner edits a single treatment while its form is open, the form follows, and the first Book it only says that it has changed. A visit's form keeps its times, and is refused.
- From Book it until the answer or a failure, the form says that it's busy and can't be closed, even by Back. A booking that has had no answer for 30 seconds has failed, and if it may have been saved, the desk is told to check.

### Moving and canceling
- An appointment can be moved or canceled until it ends, which covers a client who is late or doesn't come. Canceling removes it from the client's history too. What's left of a visit can be moved or canceled from a part that has ended.
- Moving any part moves all that haven't ended. Ended parts stay where they are, and leave the visit, though two of them are still shown as one. If a part ends while the question is open, the move is refused.
- Each part begins with its own stylist, or with "Anyone" if they take no bookings. It keeps its choice whatever happens to the others, and after a reload.
- A move isn't offered the present arrangement, but may be offered the present start with the next best one.
- The Move screen gives the year of any date that isn't in this one. So does the refusal that a stylist isn't working that day, for a booking too.
- Canceling asks whether it's for this part or all that haven't ended, unless those are the same. Canceling one part frees the pauses beside it. A part that's left alone is an ordinary appointment.

### Finishing
- **Finish now** is on an opened appointment from when a whole minute of its work has passed until it ends. It asks first, giving the booked end, and saying that this can't be undone.
- The appointment ends in the minute when the desk confirms, and its time is free at once. The stage that's under way is cut short, and those that have had no minute yet are dropped. If it can't be finished, the desk is told whether it has ended, has had no work yet, or has been moved, canceled or finished by someone else.
- Only the part that's open is finished, and earlier parts stay in a visit with it. Later ones go on as a visit or an appointment of their own, and the question says that the chair is free until then.

### Warnings
- A client may have two appointments at once, each with its own chair, since a parent books for a child. Before a booking or a move, the desk is told the treatment, stylist and time of each other appointment of theirs that shares a minute with it, and can go ahead. Waiting and pauses count, a pause goes by the part that follows it, and a visit's own parts are never named.
- If moving or canceling would free a client's chair at once, the question says so, and when their appointment or visit began. That's from its first minute on, or for canceling just one part, from the start of the pause before it.
- A move or a cancellation is asked about again if there's a new warning by the time that the desk confirms.

### Unsaved typing
- A dialog with unsaved changes asks before it closes, and at a link, Back or a reload, unless its own Cancel is pressed. The booking form keeps its typing when it closes, and its screen asks before it's left with any.
- Canceling an appointment closes it, with no second question about its note. Otherwise a note that's being typed stays open: when its appointment is finished, when the rest of its visit is canceled, and when someone else takes it away.
- Nothing can be opened on a screen while the next one loads, or in the Move screen's preview from picking a time until the move is answered.

### Time off and rebooking
- Time off can't be put over work that's booked. It can be added for up to 62 days at once, and then either every day is saved or none is. It may overlap other time off, though a day on which it's already covered is skipped. It's removed a day at a time, and isn't drawn on a day that the stylist has off anyway.
- On saving a stylist, the owner is told how many of that stylist's appointments need rebooking, if any do. While any in the salon do, the front desk's Day screen gives the total, whichever day is shown, and leads to the list.
- The list goes by date, then start, then stylist's name, however far ahead. Each entry gives the date with its year, the time, client, phone number, treatment and stylist, and can be moved or canceled from there. Only the parts of a visit that need rebooking are listed, but Move moves the visit.

### The timeline
- An appointment shows its client from 5 minutes long, its treatment from 17 and its note from 25, whatever its stages are. Opening it shows everything, including the rest of a name that's too wide for its card.
- To make room for a name, the minutes of an appointment of 5 to 8 minutes are drawn twice as tall, in every column. The label of some time off moves down to keep clear of names, and is cut off if that leaves it no room.
- The line for the present time skips any appointment's words, and the room for the label of any time off. Arrows at both sides of each column always mark it.
- The desk's timeline numbers the parts of a visit, and opening one lists them all. The Day screen counts each part as an appointment, and the desk's columns count a visit as one client.
- A stylist's Waiting card names a lone client once. With several, it also says who is ready first.
- A printed timeline has every column, each with its own times, on as many sheets as it takes. A day of much over eight hours is printed in pieces, which overlap a little and each have the stylist's name.
