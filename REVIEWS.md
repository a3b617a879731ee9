# Reviews

## 2027-01-08, at 6e88372

**What I tried.** On the page: two rehearsals in a day, changes of voice and role, a demoted secretary's open tabs, a double press with a lost reply, stale answers, editing a rehearsal after one of its concerts, the years 1027 and 9999, odd and overlong text, held-up mail, 390 pixels wide, and random steps. On the built server: a stranger, another singer and the conductor at the private calls, eight copies of one request, two answers and a take-back at once, two secretaries disabling each other, a kill and restart, and a year away from 728 rehearsals.

I found no leak of a reason, no panic, and nothing wrong with "asked", "Thin" or the phone's buttons.

### Bugs, worst first
Each starts from the tests' sample choir, on the morning of March 1, 2027.

1. **Taking someone's part away, and giving it back, rewrites their past rehearsals.**
   - Input: Ann is made a secretary, and is still an alto. On March 10, edit her and save Voice "None". Edit her again, and save "Alto" with no date. Making a singer the conductor, and then a singer again, does the same.
   - Right: she's still short of nothing. By rule 16, a change of voice with no date doesn't alter who was expected at a rehearsal that has begun.
   - Got: "Ave verum" 1 of 3, "Cantique" 2 of 4, "Shenandoah" 0 of 2 and "Lift" 1 of 2, and March 9 lists no altos. The second form says that a blank "Singing since" means today, but her old date is gone, and no screen has it.
   - Typing the old date from memory is wrong the other way. If she's the conductor from March 3 to 17, and is then an alto since September 1, she's listed as expected on March 9, when she had no part, and is short of nothing.

2. **When a day has two rehearsals, a singer's emails and season don't say which is meant.**
   - Input: add a regular rehearsal on March 9 from 10:00 to 12:00. Ann asks to miss only that one, and is excused.
   - Right: she's told that it's the morning, since she's still expected that evening.
   - Got: "You're excused on March 9." If she asks for both and the evening is declined, she also gets "You're still expected on March 9.", and her season has "Tue, Mar 9 Excused" and "Tue, Mar 9 Declined". Neither row has an hour, so she can't tell which "Take back" is which.
   - Makeups do the same. Add an optional rehearsal on the morning of March 20, and book her for both. Canceling the morning sends "Your makeup on March 20 is off.", and releasing it sends "You no longer have a makeup on March 20." She's still booked and counted that evening.

3. **A held-up email sends a singer to a rehearsal where she's no longer expected.**
   - Input: Ann asks to miss March 9. With the relay down, decline it, and then cancel March 9. Bring the relay back.
   - Right: no such line. NOTES.md says that an email leaves out whatever has been undone by the time that it's sent.
   - Got: "You're still expected on March 9.", which is her only email about it.
   - Or, with the relay down for 25 minutes, excuse March 9 with a makeup on March 20. Bring it back, and grant her March 19 to 21. After "You're excused through March 21.", her last email says "You have a makeup on March 20."

4. **A singer is told that she's singing a piece that isn't for her voice.**
   - Input: Ann is excused from March 2, and sits out "Lift", which is for sopranos and altos. Make her a tenor, and release the sit-out.
   - Right: she isn't told to sing it, since her pieces go by her present voice.
   - Got: "You're singing “Lift” again."

5. **"Asked on" goes by the browser's time zone.**
   - Input: the choir is on UTC, and Ann asks at 09:00 on March 1. The secretary opens the request in a browser that's set to Honolulu.
   - Right: "Asked on Mar 1". NOTES.md says that dates and times are the choir's own.
   - Got: "Asked on Feb 28".

### For the owner to decide
I saw each of these. Most follow NOTES.md, but could hurt someone.
- **A singer isn't told when the secretary takes back their absence, or ends their time away early.** They're expected again, and their last email says that they're excused.
- **A makeup can move unannounced.** Ann has one on March 20, and is granted March 19 to 21. It moves from 19:00 to 10:00, and her time away is then ended on March 19. The makeup counts again, and no email gives its new hours. Nor is she told when a new voice takes her out of a makeup.
- **A request that nobody answers counts as attendance.** Bo asks to miss March 2. On March 10 it's still waiting, and he's short of nothing.
- **A backdated voice gives credit for time when the singer had left.** Bo is gone from March 1 to 26, and is then made an alto from March 1. He has "Lift" 1 of 2, from March 25.
- **Someone who leaves drops off past lists.** Once Bo is marked as having left on March 10, March 9 shows no basses.
- **Emails give no year.** For March 8, 2027 to March 7, 2028: "Your time away from March 8 is granted. You're excused through March 7."
- **A huge request can't be answered.** With two rehearsals a day for a year, each of 30 pieces, an answer to a year away was 2 MB, and the server refused it as too large. I sent that without the page, and don't expect a real choir to reach it.
