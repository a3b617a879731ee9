# Notes

## Rules that must always hold

### Who may see and do what
| Person | Sees | Does |
|-|-|-|
| A visitor, or someone waiting to be let in | Nothing about the choir | Joins, and signs in |
| A singer | The pieces, the rehearsals, and their own absences, reasons and shortfalls | Asks to miss dates or for time away, takes a request back, and comes back early |
| The conductor | The pieces, the rehearsals, who is expected or excused, and who is short or sitting out | Changes nothing |
| The secretary | Everything | Keeps the lists, answers requests, records absences for others, and gives out roles |

### Counting
1. A rehearsal counts toward a piece only if it covers that piece and the singer is expected there.
2. Every shortfall counts the absences already granted. A request that's waiting or declined changes nobody's count of a piece, and no number of singers expected.
3. Changing a rehearsal's program updates every shortfall.
4. No piece that an absence would leave short is missing from the warning.
5. A suggested makeup is an optional rehearsal that the singer can still go to, and that repairs part of the gap. None is on a day that they're excused from, or waiting to be.
6. No rehearsal on a day of granted time away counts for that singer or is suggested to them, however the schedule or their voice changes.
7. A request's line for a section agrees with that rehearsal's list of who's expected.

### Privacy
8. A reason is seen only by its singer and the secretary, and never by the conductor. So are the secretary's reply, a request that's waiting, and a stretch's first and last days.
9. A reason is deleted with its request, and is otherwise kept for good.

### Changes
10. Only the secretary changes the concerts, the pieces, the rehearsals and who sings which part, excuses an absence, books a makeup or has someone sit a piece out.
11. A singer asks, or takes a request back, only for themselves, and only before the rehearsal begins. Nothing that a singer does changes whether they were expected at a rehearsal that has begun.
12. A makeup is booked only at an optional rehearsal for the singer's voice that's still to come, isn't canceled, and isn't in their granted time away.
13. No voice is called to two rehearsals at once.
14. No absence, makeup or sit-out is left pointing at a rehearsal or a piece that's gone.
15. Nothing is decided on figures that have changed since the secretary saw them.
16. Unless the secretary gives it a date, no change of role or voice alters who was expected at a rehearsal that has begun. A first part counts from the start of its "Singing since" day, so someone who is let in during a rehearsal is expected at it.
17. A singer's waiting and granted stretches of time away never share a day.

### Emails
18. Every line of an email is true when it's sent.

## Other rules

### The schedule and the pieces
- A singer is expected at each regular rehearsal for their voice from "Singing since", and at each optional one where they have a makeup, unless they're excused or it's canceled.
- No register is taken. A past rehearsal counts if the singer was expected there, so the secretary records a no-show as an absence afterward.
- A piece is counted through the day of its concert, and no later rehearsal counts toward it. A rehearsal is listed for a year, or for as long as one of its pieces is counted.
- Dates and times are the choir's own, in the time zone that the secretary chooses. That's UTC until they do.
- Once someone has asked to miss a rehearsal as a single date, or has a makeup there, it can be canceled but not moved to another day or deleted. If any other is moved to another day, offers to come to it are dropped, and so are ticks that haven't yet been sent.
- Where a day has more than one rehearsal, canceled or not, whatever names one by its date gives its starting time too: "Tue, Mar 9 at 10:00 AM" on a screen, and "March 9 at 10:00" in an email or a refusal. Nothing is added where its hours are already given.
- Where counted pieces share a title, each is named with its concert, as in "Shenandoah (Encore)", on screens and in emails, but not in the list under each concert. Case, and spaces at either end, don't make titles differ.

### Voices, parts and roles
- Whether someone was expected at a rehearsal goes by the voice that they had when it began, and the pieces that they sing by their present voice. A change, by an edit or a second invitation, is for the rehearsals that haven't begun.
- In an edit, the secretary can date the voice, even an unchanged one, up to today. It then applies from the start of that day, and replaces any changes and any time with no part since. If it reaches back over a time when they had left, the new voice's sectionals in that time count until the secretary records those absences.
- A blank "Singing since" means today for a first part, and in an edit that changes neither role nor voice. Otherwise it keeps the date that they have or had. The form says which it will be.
- Someone who has lost their part stays in the lists and numbers of earlier rehearsals, but isn't on the desk or in Readiness. Rehearsals that begin before they get one back don't count for them or list them, whatever their "Singing since" is, and a makeup there is listed as "Uncounted makeup".
- While someone is marked as having left, their requests are off the desk. Bringing them back excuses them from each rehearsal that began in between, even if time away covers it too. The secretary can take those absences back. Withdrawing an invitation deletes that singer's requests, makeups and sit-outs.
- A conductor who is made a secretary is no longer the conductor, and the form warns that they'll read every reason. A secretary who sings may answer their own request.

### Requests and answers
- Each date that a singer ticks is a request of its own, which is off the desk while its rehearsal is canceled. There's no limit on how often they ask and take back.
- The desk lists requests by their first day. On each day, time away goes first, and then single dates by their starting time. Those that are level go in the order in which they were made. It shows 50 to a page, and an answer leads back to the page that its request was on.
- The secretary may excuse an absence and leave a piece short, which stays on the desk until it's repaired. A singer who is declined is still expected. Asking again for the same date or exactly the same days replaces the declined request and its reason, and a declined stretch with other days stays listed.
- The figures that an answer is checked against are the request's days, the rehearsals that it would miss, its lines for the section, the singer's plans, their count of each piece that they'd miss, their other waiting requests for rehearsals of those pieces, their makeups that day, and every rehearsal that could be booked as a makeup, with its mark. Other changes don't stop an answer.
- A request's screen says if the singer is expected at a makeup at another rehearsal that day. What it loads has only a count of other singers' requests, and doesn't otherwise grow with them.
- Enter on a tick box sends nothing when asking, on a request, or in "Repair the gap".
- On a phone 390 pixels wide, the buttons in a singer's list of absences fit with no scrolling sideways.

### Makeups and sit-outs
- A waiting request rules its days out of the suggestions, even while its rehearsal is canceled. An optional rehearsal on a day that's ruled out can still be booked from among the others, unless it's in granted time away or in the stretch that's being answered. It's marked "Away that day" if an absence has been granted, and "Asked to be away" if one is only waiting.
- A makeup or a sit-out stays when its absence is taken back or shortened, since another may rest on it. The secretary is told when it's no longer needed, and releases it. That includes a makeup whose rehearsal has been made regular, and a sit-out of a piece that isn't for the singer's voice, but never a makeup that has begun. Each is judged by itself, so releasing one can make another needed again.
- A singer who can't come to a makeup asks to miss it, like any other date. Releasing the makeup deletes that request, unless it was granted. Then that rehearsal isn't suggested or booked for them again until they take it back.
- Someone who turned up unbooked gets no credit, and releasing a past makeup can't be undone.

### Thin sections
- A singer has asked to miss a rehearsal if they're expected there and have a waiting request for it, as a single date or as time away. They count once. A secretary's schedule has "2 asked" beside "1 excused", unless nobody has, and their list of who's expected marks each "Asked". The conductor sees neither.
- On a request's screen, each regular rehearsal that would be missed has a line such as "Altos: 2 of 4 left, 1 more asked", by the voices at that rehearsal. The 4 are those who are called, excused or not, and the 2 are those who'd still be expected if the request were granted. The last part counts those of the 2 who have asked, and is left out if none has.
- The line is marked "Thin", as a warning only, if fewer than half would be left.

### Time away
- A stretch is one request, with a first day, a last day and one reason. Both days are included, it's 1 to 366 days long, and it needn't hold a rehearsal. Its form previews the cost and takes offers.
- A singer can't ask for or give up a past day, or one on which a rehearsal that they're called to has begun, whatever the answer was. The secretary can.
- Its screen lists the rehearsals that they'd miss, but none that they're already excused from, and marks the booked makeups. The warning, the suggestions and the best fit are for missing them all. While it waits, it and the singer's other waiting requests warn of each other.
- Once it's granted, the singer is excused from every rehearsal on those days that they're called to, as the schedule stands at any time. A makeup that's already booked there stays booked, but doesn't count.
- A single date can't be asked for inside a waiting or granted stretch. One that was asked for earlier keeps its own reason and answer. While a granted stretch covers it, the singer is excused whatever that answer was, and if it's waiting, it's off the desk.
- The singer or the secretary can move its last day earlier, though not before its first, and that needs no new answer. To stay away longer, they ask for another stretch.
- The singer's season lists each stretch once, however old, with its days, reason and answer. The conductor sees just "Excused" at each rehearsal.

### Emails
- An email is sent only for what's listed here, apart from those about accounts. None has a reason or a reply in it, and nobody is emailed about what they did themselves.
  - Each secretary gets one when a singer asks for dates or for time away.
  - A singer gets one when their request is answered or reopened, and when a makeup or a sit-out is arranged or released. If they're still expected at a released makeup's rehearsal, it says so.
  - A singer who has a makeup gets one for each change to its rehearsal that stops them being expected there, makes them expected again, or alters its hours or place while they're expected. It gives the day, and says that the makeup is off, or gives its hours and place. The rehearsal has to be outside their granted time away, and still to come before the change or after it.
- An email is worded when it's sent, with the hours and titles as they are then. It leaves out whatever has been undone, and isn't sent if that's all of it. Its subject goes by the first line that's left.
  - "You're still expected" and "You have a makeup" go only if the singer is expected there, which includes a rehearsal that has since begun.
  - A line about a request that's excused, reopened or new goes by its answer, so it's sent even if the rehearsal has been canceled. Granted time away whose last day has moved is given only its first.
  - No line frees a singer from a day and a starting time at which they're expected at another rehearsal, such as one that replaces it.
  - A makeup that's off or released keeps its old day in the email, if its rehearsal has since been moved or deleted.
  - A line about a piece goes only while that's counted, and "You're singing … again" only if it's for the singer's voice.
  - A secretary is told only of the dates that are still waiting, and only if they're still a secretary.
