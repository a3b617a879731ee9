# Notes

## Open questions
Each has the answer that the app gives today.

- **Should a first part count a rehearsal that began earlier on the day that it's given?** It does. A blank "Singing since" means today, and a first part counts from that date, so someone who is let in during a rehearsal is expected at it. It's the only undated change of role or voice that alters a rehearsal that has begun.

## Rules that must always hold

### Who may see and do what
| Person | Sees | Does |
|-|-|-|
| A visitor, or someone waiting to be let in | Nothing about the choir | Joins, and signs in |
| A singer | The pieces, the rehearsals, and their own absences, reasons and shortfalls | Asks to miss dates or for time away, takes a request back, and comes back early |
| The conductor | The pieces, the rehearsals, who is expected or excused, and who is short or sitting out | Changes nothing |
| The secretary | Everything | Keeps the lists, answers requests, records absences for others, and gives out roles |

### Counting
1. A rehearsal counts toward a piece only if it covers that piece and the singer is expected there.
2. Every shortfall counts the absences already granted. A request that's waiting or declined costs nothing.
3. Changing a rehearsal's program updates every shortfall.
4. No piece that an absence would leave short is missing from the warning.
5. A suggested makeup is an optional rehearsal that the singer can still go to, and that repairs part of the gap. None is on a day that they're excused from, or waiting to be.
6. No rehearsal on a day of granted time away counts for that singer or is suggested to them, however the schedule or their voice changes.

### Privacy
7. A reason is seen only by its singer and the secretary, and never by the conductor. So are the secretary's reply, a request that's waiting, and a stretch's first and last days.
8. A reason is deleted with its request, and is otherwise kept for good.

### Changes
9. Only the secretary changes the concerts, the pieces, the rehearsals and who sings which part.
10. Only the secretary excuses an absence, books a makeup or has someone sit a piece out.
11. A singer asks, or takes a request back, only for themselves, and only before the rehearsal begins. Nothing that a singer does changes whether they were expected at a rehearsal that has begun.
12. A makeup is booked only at an optional rehearsal for the singer's voice that's still to come, isn't canceled, and isn't in their granted time away.
13. No voice is called to two rehearsals at once.
14. No absence, makeup or sit-out is left pointing at a rehearsal or a piece that's gone.
15. Nothing is decided on figures that have changed since the secretary saw them.
16. Unless the secretary gives it a date, no change of role or voice alters who was expected at a rehearsal that has begun. A first part counts from its "Singing since".
17. A singer's waiting and granted stretches of time away never share a day.

### Turnout
18. A request's line for a section agrees with that rehearsal's list of who's expected.
19. Having asked changes nobody's count of a piece, and no number of singers expected.

### Emails
20. Every line of an email is true when it's sent.

## Other rules
- The secretary may excuse an absence and leave a piece short. The shortfall stays on the desk until it's repaired.
- The secretary may decline a request. The singer is then still expected, and may ask again.
- No register is taken. A past rehearsal counts if the singer was expected there, so the secretary records a no-show as an absence afterward.
- A makeup can't be recorded after it has happened. So someone who turned up unbooked gets no credit, and releasing a past makeup can't be undone.
- A secretary who sings may answer their own request.
- A conductor who is made a secretary is no longer the conductor, and can read every reason, old ones too. The form warns whoever gives that role.
- A singer is expected at each regular rehearsal for their voice from the day that they joined, and at each optional one where they have a makeup, unless they're excused or it's canceled.
- Whether someone was expected at a rehearsal goes by the voice that they had when it began, and the pieces that they sing by their present voice. A change of voice, by an edit or a second invitation, applies to the rehearsals that haven't begun. It sends no email, even if it takes them out of a makeup.
- When editing someone, the secretary can give a date, even with the voice unchanged. The voice then applies from the start of that day, and replaces any changes, and any time with no part, since then. A date after today is refused. If it reaches back over a time when they had left, the new voice's sectionals in that time count until the secretary records those absences.
- A rehearsal that began between someone losing their part and getting one back doesn't count for them or list them, whatever their "Singing since" is. A makeup that they had there is listed as "Uncounted makeup". While they have no part, they stay in the lists and numbers of the earlier rehearsals, but aren't on the desk or in Readiness.
- A rehearsal that's after the day of a piece's concert doesn't count toward that piece.
- Dates and times are the choir's own, in the time zone that the secretary chooses. That's UTC until they do.
- Where a day has more than one rehearsal, canceled or not, whatever names one by its date gives its starting time too: "Tue, Mar 9 at 10:00 AM" on a screen or a button, and "March 9 at 10:00" in an email or a refusal. Nothing is added where its hours are already given.
- Once someone has asked to miss a rehearsal as a single date, or has a makeup there, it can be canceled but not moved to another day or deleted. Time away alone stops neither.
- A singer's tick is for the day that it showed. If that rehearsal is moved to another day, their offer to come to it is dropped, and so is a tick that they haven't yet sent.
- A request's figures are its days, the rehearsals that it would miss, the numbers in its lines for the section, the singer's plans, their count of each piece that they'd miss, their other waiting requests for rehearsals of those pieces, their makeups that day, and every rehearsal that could be booked as a makeup, with its mark. Other changes don't stop an answer.
- An optional rehearsal on a day that the singer has asked to miss can still be booked from among the others, unless it's in granted time away. It's marked "Away that day" if an absence has been granted, and "Asked to be away" if one is only waiting, as on that request's own screen. A declined request rules nothing out, and one that's waiting does even while its rehearsal is canceled.
- A request's screen says if the singer is expected at a makeup at another rehearsal that day. That makeup stays booked and counted.
- Enter on a tick box sends nothing when asking, on a request, or in "Repair the gap".
- A makeup or a sit-out stays when its absence is taken back, since another absence may rest on it. The secretary is told when it's no longer needed, and releases it. That includes a makeup whose rehearsal has been made regular, and a sit-out of a piece that isn't for their voice, but never a makeup that has begun. Each is judged by itself, so releasing one can make another needed again. If the singer is still expected at a released makeup's rehearsal, the email says so.
- A singer who can't come to a makeup asks to miss it, like any other date. Releasing the makeup deletes that request, unless it was granted. Then that rehearsal isn't suggested or booked for them again until they take it back.
- Where pieces that are still counted share a title, each is named with its concert, as in "Shenandoah (Encore)", on screens and in emails. Case, and spaces at either end, don't make titles differ. The list of pieces under each concert has the saved title.
- A piece stops being counted the day after its concert. A rehearsal is listed for a year, or for as long as one of its pieces is counted.
- Secretaries are emailed about a new request. A singer is emailed when theirs is answered or reopened, and when a makeup or a sit-out is arranged or released. No email has a reason or a reply in it, and nobody is emailed about what they did themselves.
- A singer who has a makeup is emailed once for each change to its rehearsal that stops them being expected there, makes them expected again, or alters its hours or place while they're expected. The email gives the day, and says that the makeup is off, or gives its hours and place. The rehearsal has to be still to come, before the change or after it. No other change to the schedule sends mail.
- Makeups, absences and offers stay when only a rehearsal's hours change.
- An email is worded when it's sent, with the hours and titles as they are then. It leaves out whatever has been undone, and isn't sent if that's all of it. Its subject goes by the first line that's left.
  - "You're still expected" and "You have a makeup" go only if the singer is expected there, which includes a rehearsal that has since begun. A line that's left out isn't sent later, even if it becomes true again.
  - A line about a request that's excused, reopened or new goes by its answer, so it's sent even if the rehearsal has been canceled.
  - No line frees a singer from a day and a starting time at which they're expected at another rehearsal, such as one that replaces it.
  - A makeup that's off or released keeps its old day in the email, if its rehearsal has since been moved or deleted.
  - A line about a piece goes only while that's counted, and "You're singing … again" only if it's for the singer's voice.
  - A secretary is told only of the dates that are still waiting, and only if they're still a secretary.
- Someone who is let in has been singing since that day, unless the secretary gives another date. After that, a blank "Singing since" keeps their earlier date in a second invitation, or with any change of role or voice, such as giving a part back. Clearing it with no such change means today. The form says which it will be.
- Bringing back someone who had left excuses them from each rehearsal that began in between, with no email, even if time away covers it too. The secretary can take those absences back.
- Each date that a singer ticks is a request of its own. One leaves the desk while its rehearsal is canceled, or its singer is marked as having left.
- The desk lists the soonest rehearsal's requests first, and each rehearsal's in the order in which they were made. It shows 50 to a page, and an answer leads back to the page that its request was on.
- What's loaded for one request has only a count of other singers' requests, and doesn't otherwise grow with them.
- There's no limit on how often a singer asks and takes back, though each request emails the secretaries.
- On a phone 390 pixels wide, the buttons in a singer's list of absences fit with no scrolling sideways.

### Thin sections
- A singer has asked to miss a rehearsal if they're expected there and have a waiting request for it, as a single date or as time away. They count once. A secretary's schedule has "2 asked" beside "1 excused", unless nobody has, and their list of who's expected marks each "Asked". The conductor sees neither who has asked, nor how many have.
- On a request's screen, each regular rehearsal that would be missed has a line such as "Altos: 2 of 4 left, 1 more asked". An optional one has none. The section goes by the voice that each singer has at that rehearsal. The 4 are those of it who are called, excused or not, and the 2 are those who'd still be expected if the request were granted. The last part counts those of the 2 who have asked, and is left out if none has.
- The line is marked "Thin" if fewer than half would be left, and not if exactly half would. The secretary can still excuse the singer.

### Time away
- A singer asks for a stretch, or the secretary does for them, with a first day, a last day and one reason. Both days are included, and it's 1 to 366 days long. It needn't hold a rehearsal. The form previews the cost and takes offers, and each secretary gets one email.
- A singer can't ask for a past day, or one on which a rehearsal that they're called to has begun. The secretary can.
- It's one request on the desk, ordered by its first day, ahead of that day's single requests. It leaves the desk while its singer is marked as having left. Its screen lists the rehearsals that they'd miss, but none that they're already excused from, and marks the booked makeups. The warning, the suggestions and the best fit are for missing them all.
- The secretary excuses it, with any makeups and sit-outs, or declines it, and the singer gets one email. If that's held up until the last day has moved, it gives only the first. It can be reopened, unless it would then share a day with another that's waiting or granted.
- Asking again for exactly the days of a declined stretch replaces it. A declined stretch with other days stays listed, with its reason and reply.
- While it waits, it costs nothing. Its days are ruled out of every suggestion, and their optional rehearsals are marked "Asked to be away". Those can be booked from any screen but its own. The warnings about the singer's other waiting requests include it, and it gets them too. A declined one has no effect.
- Once it's granted, the singer is excused from every rehearsal on those days that they're called to, as the schedule stands at any time. A makeup that's already booked there stays booked, but doesn't count, and changes to it send no email. Booking a new one there is refused, also in the answer that grants it.
- A single date can't be asked for inside a waiting or granted stretch. One that was asked for earlier keeps its own reason and answer. While a granted stretch covers it, the singer is excused whatever that answer was, and if it's waiting, it's off the desk.
- The singer or the secretary can take a stretch back, or move its last day earlier, though not before its first. That needs no new answer and sends no email. A singer can give up only days that they could still ask for, whatever the answer was. Makeups and sit-outs stay. To stay away longer, they ask for another stretch.
- The singer's season lists each stretch once, however old, with its days, reason and answer. The conductor sees just "Excused" at each rehearsal.
