# Reviews

## 2027-01-08, at 6e88372

**What I tried.** On the page: two rehearsals in a day, changes of voice and role, a demoted secretary's open tabs, a double press with a lost reply, stale answers, editing a rehearsal after one of its concerts, the years 1027 and 9999, odd and overlong text, held-up mail, 390 pixels wide, and random steps. On the built server: a stranger, another singer and the conductor at the private calls, eight copies of one request, two answers and a take-back at once, two secretaries disabling each other, a kill and restart, and a year away from 728 rehearsals.

I found no leak of a reason, no panic, and nothing wrong with "asked", "Thin" or the phone's buttons.

### Bugs, worst first
Each starts from the tests' sample choir, on the morning of March 1, 2027.

1. **Taking someone's part away, and giving it back, rewrites their past rehearsals.**
   - Input: Ann is made a secretary, and is still an alto. On March 10, edit her and save Voice "None". Edit her again, and save "Alto" with no date. Making a singer the conductor, and then a singer again, does the same.
   - Right: she's still short of nothing. By rule 16, a change of voice with no date doesn't alter who was expected at a rehearsal that has begun.
   - Got: "Ave verum" 1 of 3, "Cantique" 2 of 4, "Shenandoah" 0 of 2 and "Lift" 1 of 2, and March 9 lists no altos. The second form says that a blank "Singing since" means today, but her old date is gone, and no screen has it.
   - Typing the old date from memory is wrong the other way. If she's the conductor from March 3 to 17, and is then an alto since September 1, she's listed as expected on March 9, when she had no part, and is short of nothing.

2. **When a day has two rehearsals, a singer's emails and season don't say which is meant.**
   - Input: add a regular rehearsal on March 9 from 10:00 to 12:00. Ann asks to miss only that one, and is excused.
   - Right: she's told that it's the morning, since she's still expected that evening.
   - Got: "You're excused on March 9." If she asks for both and the evening is declined, she also gets "You're still expected on March 9.", and her season has "Tue, Mar 9 Excused" and "Tue, Mar 9 Declined". Neither row has an hour, so she can't tell which "Take back" is which.
   - Makeups do the same. Add an optional rehearsal on the morning of March 20, and book her for both. Canceling the morning sends "Your makeup on March 20 is off.", and releasing it sends "You no longer have a makeup on March 20." She's still booked and counted that evening.

3. **A held-up email sends a singer to a rehearsal where she's no longer expected.**
   - Input: Ann asks to miss March 9. With the relay down, decline it, and then cancel March 9. Bring the relay back.
   - Right: no such line. NOTES.md says that an email leaves out whatever has been undone by the time that it's sent.
   - Got: "You're still expected on March 9.", which is her only email about it.
   - Or, with the relay down for 25 minutes, excuse March 9 with a makeup on March 20. Bring it back, and grant her March 19 to 21. After "You're excused through March 21.", her last email says "You have a makeup on March 20."

4. **A singer is told that she's singing a piece that isn't for her voice.**
   - Input: Ann is excused from March 2, and sits out "Lift", which is for sopranos and altos. Make her a tenor, and release the sit-out.
   - Right: she isn't told to sing it, since her pieces go by her present voice.
   - Got: "You're singing “Lift” again."

5. **"Asked on" goes by the browser's time zone.**
   - Input: the choir is on UTC, and Ann asks at 09:00 on March 1. The secretary opens the request in a browser that's set to Honolulu.
   - Right: "Asked on Mar 1". NOTES.md says that dates and times are the choir's own.
   - Got: "Asked on Feb 28".

### For the owner to decide
I saw each of these. Most follow NOTES.md, but could hurt someone.
- **A singer isn't told when the secretary takes back their absence, or ends their time away early.** They're expected again, and their last email says that they're excused.
- **A makeup can move unannounced.** Ann has one on March 20, and is granted March 19 to 21. It moves from 19:00 to 10:00, and her time away is then ended on March 19. The makeup counts again, and no email gives its new hours. Nor is she told when a new voice takes her out of a makeup.
- **A request that nobody answers counts as attendance.** Bo asks to miss March 2. On March 10 it's still waiting, and he's short of nothing.
- **A backdated voice gives credit for time when the singer had left.** Bo is gone from March 1 to 26, and is then made an alto from March 1. He has "Lift" 1 of 2, from March 25.
- **Someone who leaves drops off past lists.** Once Bo is marked as having left on March 10, March 9 shows no basses.
- **Emails give no year.** For March 8, 2027 to March 7, 2028: "Your time away from March 8 is granted. You're excused through March 7."
- **A huge request can't be answered.** With two rehearsals a day for a year, each of 30 pieces, an answer to a year away was 2 MB, and the server refused it as too large. I sent that without the page, and don't expect a real choir to reach it.

## 2027-01-08, at 7b69a59

The code is the same as in the review above, so its bugs still stand. I looked where it didn't.

**What I tried.** On the page: two concerts, invitations that are repeated, expired or disabled, joining when invited, editing a rehearsal or a piece after plans rest on it, two secretaries in one form, ticks in the grid on a bad network, the conductor signing in at someone else's browser, a tab left open as a rehearsal begins, odd addresses, and the secretary's screens at 390 pixels wide. On the built server, with a real mail connection: a refused and a full mailbox among good ones, a kill while 120 emails were going out, an upgrade from 60bd8dc with mail queued, a data file cut short or missing, an ADMIN_EMAIL that's already a member's, and 120 singers with 20 makeups each. I didn't try a backup or the Docker image.

I found no leak of a reason, no panic, no wrong count, and nothing slow. The upgrade and the kill lost no email, though the kill repeated one. The server refused to start on damaged data.

### Bugs, worst first
Each starts from the tests' sample choir, on the morning of March 1, 2027.

1. **When a piece is in two concerts, nobody is told which concert a warning or a sit-out is for.**
   - Input: add a concert, "Encore", on April 17, with "Shenandoah" needing 2 rehearsals, and tick it for March 2 and 9. Ann asks to miss March 9. Excuse her, and have her sit it out at the Encore only.
   - Right: the secretary can see which one she's ticking, and Ann and the conductor can see that Ann still sings it on April 10. A piece belongs to one concert, so listing it twice is the way to repeat it.
   - Got: the request says "“Cantique”, “Shenandoah”, and “Shenandoah” would fall short.", has two sit-out boxes that both read "Shenandoah", and names neither concert. Ann's email says "You'll sit out “Shenandoah”." Her season has "Sitting out Shenandoah", and the only concert that it names is the Spring Concert, where she does sing it. The conductor's list has "Sits out “Shenandoah”". The rehearsal form's boxes and the columns of Readiness look alike too.

2. **Once a makeup's rehearsal is made regular, it's still treated as needed, and releasing it reads as if she needn't come.**
   - Input: Ann is excused from March 9 with a makeup on March 20. Edit March 20, and switch off "Optional". Then release the makeup from her season.
   - Right: it's listed under "Not needed", since NOTES.md says that the secretary is told that, and releasing it changes no count. Ann isn't led to think that she's free that evening.
   - Got: it isn't listed there, and releasing it warns "The singer may be short without it." Her only email about the change is "You no longer have a makeup on March 20." She's still expected, and counted, on March 20.

3. **A singer goes on sitting out a piece that's no longer for her voice.**
   - Input: Ann is excused from March 2, and sits out "Lift". Edit "Lift", and untick "Altos".
   - Right: the sit-out is listed under "Not needed", by the same rule, and she isn't counted as sitting anything out.
   - Got: it isn't listed there, and releasing it warns that she may be short. Readiness says "Sitting a piece out 1", though her row has "–" for "Lift" and no sit-out. March 25 lists her with "Sits out “Lift”".

4. **On a phone, a long title pushes the desk's count off the screen.**
   - Input: rename "Shenandoah" to "How Lovely Is Thy Dwelling Place, from A German Requiem", which is 55 of the 80 characters allowed. Ann asks to miss March 9. Open the desk at 390 pixels wide.
   - Right: the warning fits in its card, with its count.
   - Got: it runs to 458 pixels, so "1 of 2" is out of sight, and the whole page scrolls sideways. So does Programs. A title of 40 characters fits.

### For the owner to decide
I saw each of these. NOTES.md allows them or doesn't say, but they could hurt someone.
- **"To catch up" can promise too much.** Ann is excused from March 2 and 9, and her season says "To catch up, ask the secretary for a makeup on Sat, Mar 20." With it, she's still short of three pieces.
- **A makeup is "Not needed" while a waiting request rests on it.** Reopen Ann's March 9, which has a makeup on March 20. The desk says both that nothing falls short and that the makeup can go. One press releases it, and the request then leaves two pieces short.
- **"Reopen" erases the secretary's reply,** at one press and with no warning. The next answer starts blank.
- **A makeup can be before the singer joins.** Di is invited with "Singing since" March 22, where the form says that earlier rehearsals don't count. March 13 and 20 are suggested for her, and count once booked. With May 1, she's short of every piece in the April concert.
- **A rehearsal that's entered late counts for someone who had left.** Ann is gone from March 1 to 10. Then add March 4, with "Lift". She's no longer short of it.
- **Some things that differ look the same.** "Record an absence for" offers two singers called Ann with no voice or address, and the form that it opens has neither. Programs has two rows "Tue, Mar 9, Full choir" for a morning and an evening. The schedule has no years, so a rehearsal that's typed as March 30, 2028 just follows March 27.
- **An email that the relay refuses is given up, and only the log says so.** The secretary can't tell that a singer never got an answer.
- **Past rehearsals lose their programs from the schedule** the day after the concert, so nobody can look up what was covered.
