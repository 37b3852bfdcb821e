# Notes

## Open questions
There are none.

## Rules that always hold
1. A stylist is never needed by two clients in the same minute, even when two receptionists book at once.
2. Every client has a chair through all their stages, waiting included. For a visit they have exactly one, from its first minute to its last.
3. Editing or deleting a treatment never changes an appointment that's already booked. Moving an appointment doesn't change its stages, its client or its note. Finishing one keeps its start, client, stylist and note, and every minute of it that has already passed, and never makes it longer.
4. A stylist is never needed during their time off.
5. Nothing is booked in the past, outside the stylist's hours, or with any minute that the salon's clock skips, waiting and pauses included. Nothing is moved there either.
6. Nobody books a treatment, or moves, cancels or finishes an appointment, that has changed since they saw it. Nor is any of a visit moved or canceled if one of its parts has been moved, canceled or finished since they saw it.
7. A booking, a move or a cancellation leaves every appointment outside its visit, and all time off, as they were. Finishing does too, and changes no other appointment's times. A note changes no other appointment at all. A move never loses its appointment, or leaves it in two places.
8. Once an appointment has ended, only its note can change.
9. An appointment's client and stylist stay on record.
10. Changing a stylist never changes or removes an appointment.
11. The rebooking list has every appointment that needs rebooking, once, and no other. One *needs rebooking* if it hasn't ended, and either its stylist takes no bookings or any minute of it, waiting included, is outside their hours for that day.
12. A stylist never learns a phone number, or another stylist's bookings, from that list or from a warning. Of a visit, they see only their own parts, and learn nothing of the rest.
13. A visit is booked or moved whole or not at all, even when two receptionists act at once. Its parts stay in order, on one day, for one client, with only pauses of 0, 5, 10 or 15 minutes between them.
14. Nobody joins by an invitation whose sender has since been disabled or demoted.
15. What's typed in a dialog is never lost without a question, unless the person cancels. A late reply never closes something that was opened since.
16. Each person sees and does only this:

| | Stylist | Receptionist | Owner |
|-|-|-|-|
| See a day's timeline, with clients' names and notes | Their own | Everyone's | Everyone's |
| Write an appointment's note, and add or remove time off | Their own | Everyone's | Everyone's |
| Book, move, cancel and finish appointments | No | Yes | Yes |
| See the rebooking list and its total, and a client's overlapping appointments | No | Yes | Yes |
| See and edit the clients, with their phone numbers | No | Yes | Yes |
| See the treatments and the stylists' hours | No | Yes | Yes |
| Set the chairs, the treatments and the stylists | No | No | Yes |
| Invite people, see their addresses and give roles | No | No | Yes |

A *visit* is two or three treatments that were booked together. Each *part* is an appointment, with its own stylist.

A visitor sees only the sign-in form, and nobody can join without an invitation.

## Other rules
- Times are those on the salon's own clock, in the time zone that the owner sets. Changing the zone leaves a 10:00 appointment at 10:00. Hours don't run past midnight.
- "Ended" goes by that clock as it's now set, so correcting the zone may reopen an appointment.
- When the clocks go forward, a refusal says that they change then. What's already booked in the skipped minutes stays, and they still count as idle time and can be time off. When the clocks go back, the repeated hour is in the book once.
- There's no grace for a time that has just passed. If the desk picks 9:00 at 9:00 and finishes typing at 9:01, they pick again.
- Taking away a chair that's needed is refused, with the day and time that need it, until those appointments are moved or canceled.
- A treatment has 1 to 12 stages, of which at least one is working. A stage lasts from 1 minute to 8 hours. Stages may share a name, but a treatment whose stages share an id is refused. One that an older release saved can still be booked, and saving it in the editor mends it.
- One stage can start in the very minute that another ends. Time for cleaning up has to be part of a stage.
- Starts are offered every five minutes, and also at the first and last minute of each stretch in which the treatment fits. The present minute doesn't begin a stretch, so at 9:21 on a free morning the first offer is 9:25. It's 9:21 only if the treatment wouldn't have fitted at 9:20, as when other work has just ended, or won't fit at 9:22.
- Idle time is the minutes between a stylist's first and last work of the day in which they're neither working nor on time off. Minutes that have already passed don't count. An empty morning or evening isn't idle, so on an empty day every start is as good as any other.
- Of two starts that leave the same idle time, the first is the one that does more of its work while other clients wait. Next comes one that touches other work, and then the earlier one.
- With "Anyone" as the stylist, starts are compared by how much idle time they add or fill. If nothing fits, the next day with room in the following four weeks is suggested.
- A name that's typed at a booking makes a new client, unless a suggestion is picked. Clients can be edited, but not merged or deleted. A search by phone number ignores its punctuation.
- A client may have two appointments at once, each with its own chair, since a parent books for a child. Before a booking or a move is confirmed, the desk is told the treatment, stylist and time of each other appointment of that client's that shares a minute with it, waiting included. That goes by the client's record, and not their name, and the desk can go ahead.
- A client may wait through the stylist's time off, so color can develop over lunch. That doesn't need rebooking.
- Time off can't be put over work that's booked. It can be added for up to 62 days at once, and then either every day is saved or none is. It may overlap other time off, though a day on which it's already covered is skipped. It's removed a day at a time, and isn't drawn on a day that the stylist has off anyway.
- Time off can be planned to the end of the year after next, with up to 24 entries a day for each stylist, so that it can't fill the server.
- An appointment can be moved or canceled until it ends, which covers a client who is late or doesn't come. Canceling removes it from the client's history too.
- Moving or canceling an appointment that has begun frees its chair. From its first minute on, the question that confirms either says when it began, and that its chair will be free for others at once.
- **Finish now** is on an opened appointment once a whole minute of its work has passed, and until it ends. Waiting doesn't count as work. It asks first, giving the booked end, and saying that this can't be undone.
- A finished appointment ends at the minute when the desk confirms. The stage that's under way is cut short, and those that have had no minute yet are dropped. It has then ended like any other, and the time that it no longer needs is free at once. It stays open on the screen, with any note that's being typed.
- If an appointment can't be finished, nothing changes, and the desk is told whether it has ended, has had no work yet, or has been moved, canceled or finished by someone else.
- If there's something new to warn of by the time that the desk confirms, they're asked again.
- For rule 6, an appointment has changed if its day, start, end or stylist has. So an unseen note stops neither a move, which takes it along, nor a cancellation, which deletes it.
- When an owner is disabled or demoted, each unaccepted invitation that they were the last to send is withdrawn, and restoring them brings none back. So is each from a release that didn't save its sender, whichever owner it is. Someone who has only been invited as an owner doesn't count as one for this.
- A stylist needn't have an account. An account of any role can be linked to one stylist, so an owner who cuts hair is told who is next too.
- A stylist is never deleted. One who leaves stops taking bookings, and keeps their appointments.
- On saving a stylist, the owner is told how many of that stylist's appointments need rebooking, if any do. While any in the salon do, the front desk's Day screen gives the total, whichever day is shown, and leads to the list.
- The rebooking list goes by date, then start, then stylist's name, however far ahead. Each entry gives the date with its year, the time, client, phone number, treatment and stylist, and can be moved or canceled from there. It leaves the list as soon as it no longer needs rebooking.
- On the timeline, an appointment shows its client from 5 minutes long, its treatment from 17 and its note from 25, whatever its stages are. Opening it shows everything, including the rest of a name that's too wide for its card.
- To make room for a name, the minutes of an appointment of 5 to 8 minutes are drawn twice as tall, in every column. The label of some time off moves down to keep clear of names, and is cut off if that leaves it no room.
- A printed timeline has every column, each with its own times, on as many sheets as it takes. A day of much over eight hours is printed in pieces, which overlap a little and each have the stylist's name.
- The line for the present time skips any appointment's words, and the room for the label of any time off. Arrows at both sides of each column always mark it.
- A stylist's Waiting card names a lone client once. With several, it also says who is ready first.
- On the booking screen, "Add a treatment" is directly under the treatments, at any width.
- The Move screen gives the year of any date that isn't in this one. So does the refusal that a stylist isn't working that day, for a booking too.
- Move begins with the same stylist, or with "Anyone" if they take no bookings.
- A dialog with unsaved changes asks before it closes, and at a link, Back or a reload, unless its own Cancel is pressed. The booking form keeps its typing when it closes, and its screen asks before it's left with any.
- From Book it until the answer or a failure, the booking form says that it's busy and can't be closed, even by Back. A booking that has had no answer for 30 seconds has failed, and if it may have been saved, the desk is told to check.
- Canceling an appointment closes it, with no second question about its note. An ended part stays open when the rest of its visit is canceled, if its note is being typed. If someone else takes an open appointment away, a note that's being typed stays there to be copied.
- Nothing can be opened on a screen while the next one loads, or in the Move screen's preview from picking a time until the move is answered.

### Visits
- The parts go in the order that the desk gives, and treatments may repeat. A pause needs no stylist, and needn't be in anyone's hours, but its chair counts wherever chairs are counted.
- Starts are offered every five minutes, and at the ends of each stretch in which the visit fits somehow. Each is offered once, with its best arrangement of stylists and pauses. "Starting" applies to the first part.
- Arrangements and offers go by least added idle time, summed over the stylists, then least total pause, then fewest stylists, then most work while other clients wait, and then whether any of it touches other work. The visit's own parts aren't other work. Last come the parts' times, in order, and then their stylists' names.
- An offer gives each part's time and stylist, any pause, and the end. Its preview shows every stylist involved. With 20 stylists and three parts for "Anyone", offers come within a second.
- A refusal names a part or pause that no longer fits, or a treatment that has been edited or deleted. The desk then picks a time again.
- The note that's typed goes on every part. Afterwards each part's note is its own.
- Moving any part moves all that haven't ended, with a choice of stylist for each. Each keeps its choice whatever happens to the others, and after a reload. Ended parts stay where they are, and leave the visit. If one ends while the question is open, the move is refused.
- Two ended parts are still shown as a visit, with the pause between them, after the third is moved.
- When only one part is left to move, "Anyone" offers it with each stylist, as for any single appointment.
- A move isn't offered the present arrangement, but may be offered the present start with the next best one.
- Canceling asks whether it's for this part or all that haven't ended, unless those are the same. Canceling one part moves no other, and frees the pauses beside it. Without its middle part, a visit splits. A part left alone is an ordinary appointment.
- Finishing is for the one part that's open. Any later parts keep their times, and go on as a visit or an appointment of their own, so the client has no chair until the next begins. The question says so. Earlier parts stay in a visit with the finished one.
- What's left of a visit can be moved or canceled from a part that has ended too.
- The overlap warning covers a visit's whole time, and never names its own parts. A booking in the pause of the client's other visit is warned of too, by the part that follows that pause.
- The chair warning comes whenever the client's chair would be freed at once, in a pause too, and says when the visit began. So there's none for canceling just a part that's still to come, until the pause before it begins.
- The rebooking list has just the parts that need it. Move from there moves the visit.
- The desk's timeline numbers the parts of a visit, and opening one lists them all. To a stylist, each of their parts looks like an ordinary appointment. The Day screen counts each part as an appointment, and the desk's columns count a visit as one client.
