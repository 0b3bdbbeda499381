# Reviews

## 2027-01-09, of d8a2bf2
I read the server, the page and their claims. On the page I tried odd readings, dates and names, a German browser, downloads, the log's search, a phone's width, and reloads, slow saves and lost replies in the middle of typing. On the built server I tried a visitor, another volunteer, a repeated request, eight saves at once, extreme arguments, a kill and a restart, and 1,000 surveys on one line, where the queries that I timed took under 40 ms. I found no fault in the server or the arithmetic.

### Bugs
All three are on the page, and were seen in Chromium too. The line has steps of 2 m and a tolerance of 20 mm.

1. **In a correction, a reading that's typed with a plus is saved as a fall.**
   - Input: hand in −100, −5 and −300, with a walk back that agrees. Press "Correct step 2", type `+8` in Out, and save.
   - Right answer: a rise of 8 mm, or a refusal, as `-40` gets there. The field sheet says to write "+ for a rise", the table shows rises that way, and typing `+40` in the panel for readings saves a rise.
   - What happened: −8 was saved with no message. The step says "Agrees", the survey stays handed in, and every height from there on is 16 mm too low.
   - The same happens wherever Fall is selected: `+32` as a repeat saved −32, and `+40` as an inserted step saved −40. So did pasting `+40` into the panel for readings.

2. **A reading that's typed while the last one is being saved can become a repeat, in the other direction.**
   - Input: walk out −100, −200 and −300, and turn back. With replies 3 s late, type `100` and Enter for step 3. Type step 2's `200` straight away, as when copying a sheet, while the panel still says "Walking back". Press Enter once the save has finished.
   - Right answer: the 200 is refused, since step 3 now needs a repeat. NOTES.md says "If what's asked for changes while a reading is typed and unsaved, that reading has to be typed again".
   - What happened: the heading changed to "Please repeat", Rise changed to Fall, and the 200 stayed in the field. Enter saved it as step 3's repeat, −200, so the height at the end became −500 mm in place of −600. The step is marked "Repeat matches neither", but its real repeat is never asked for, and the survey can be handed in.

3. **The table of readings can hide half of a survey, with no way to turn the page.** This one is small, and a reload cures it.
   - Input: on a survey of 51 steps, set "Rows per page" to 25, and remove a step.
   - Right answer: all 50 steps can still be read and corrected.
   - What happened: the table has 25 rows, and the page buttons and "Rows per page" have gone.

### For the owner to decide
These follow NOTES.md or README.md, but each could hurt a user. I tried them all.
- **Should Bo be told of Ann's survey before it's accepted?** She has handed in Jul 10, and his "Start a survey" for Jul 10 shows nothing. So the ticket's wasted low tide still happens. This is the open question in NOTES.md.
- **Should a slip on the walk back warn of drift, once a repeat has settled it?** Four steps agree exactly, but for one that's −300 out and +30 back, and whose repeat is −300. The review says "The closing error is −270 mm, so the heights may have drifted", though they're right. Scientists may learn to ignore that warning.
- **Should a scientist be told of corrections?** A volunteer who is asked to repeat −100 out and +400 back can change the +400 to +100 instead. The review then says "They all agree to within 20 mm". They can also read the hidden outward readings by pressing "Add steps at the sea end".
- **Should a very short survey be the one that the next is set against?** With the ticket's June and July surveys, accepting one step for Jun 20 takes the card from −9.00 to "−0.01 m³/m since Jun 20, 2026, over 2 m", and cuts the trend to 2 m. Setting it aside is the way out.
- **Should a deleted line's name be usable with another step length?** After North is deleted and set up again at 5 m, readings from its 2 m sheet are accepted as 5 m steps. README.md warns of this, but a volunteer doesn't read that.

## 2027-01-09, a second review, of 7ddb7a9
The code hasn't changed since the review above, so its bugs are still open. I looked elsewhere, with the built server and Chromium.
- **On the page:** repeats that are put off, corrections from two devices, a session that ends with a reading typed, step lengths in three languages, the earliest and latest time zones, the sheet's print layout, the log's filters, and charts on a phone. The table of stretches agreed with a separate calculation for 25 random pairs of surveys.
- **Accounts:** joining with an address that's invited or taken, a scientist inviting an admin again, two admins demoting or disabling each other at once, and restarts with another ADMIN_EMAIL.
- **Saved data:** upgrades from two releases before zones, going back to them, two servers on one folder, a linked folder, and a data file that's cut short, altered or missing. Each either kept all the surveys or refused to start.
- **Size:** with 2,460 accepted surveys on 20 lines, the screens that I timed loaded in under 0.2 s, and a download of 36,000 rows took 0.4 s.

I found no lost data, wrong figure or fault in the server. I couldn't try `stet deploy docker`, out/backup or a release's `--verify`, since this toolchain lacks their tools.

### Bugs
Both are on the page. The line has steps of 2 m and a tolerance of 20 mm.

1. **Once a missed step has been put in, a repeat can go unasked until the volunteer is back at the marker.**
   - Input: walk out −100, −200, −300 and −400, and turn back. Save a rise of 100 for step 4, and press "Repeat it later". In "Correct step 4", insert a step before it, with a fall of 350 out. Put off step 5's repeat, and save a rise of 50 for the new step 4.
   - Right answer: "Please repeat · step 4", since its readings are 300 mm apart and nobody has put it off. NOTES.md says "a repeat is asked for at once, while the poles are in place".
   - What happened: the panel went on to "Walking back · step 3", and then to steps 2 and 1. The survey can't be handed in without that repeat, so the volunteer has to walk out again and find the place.
   - The opposite happens too. Step 5's repeat had been put off already, as step 4's, and was asked for again straight after the insertion. Removing an earlier step does that as well, and so does a reload.

2. **On a narrow phone, a chart's readout runs off the screen.** This one is small.
   - Input: compare 30 steps of −80 with 30 steps of −90, and tap the middle of the upper chart.
   - Right answer: the whole readout is on the screen.
   - What happened: its box ends 11 px past the edge of a screen that's 360 px wide. At 320 px it ends 31 px past, and cuts off the "mm" of both heights. "Latest profiles" overflows at 360 px too. At 390 px the comparison's fits.

### For the owner to decide
None of these breaks a written rule, but each could hurt a user. I tried them all.
- **Should a scientist be told of a change that's made while they're on "Compare"?** They open a survey for review, press its own "Compare" button, and come back. If the volunteer has corrected it meanwhile, Accept isn't stopped, as it is for someone who stays on the screen. In my try the change went from +1.11 to −2.05 m³/m, and only the new figures showed that. An acceptance is final.
- **Should a correction be refused for good once its step has moved?** Ann hands in −100, −200 and +300, and types `205` as the Out of step 2. Step 1 is then removed on her other device. Her first Save is stopped, but the 205 stays, and Fall turns to Rise. A second Save puts +205 in place of the +300. The panel for readings has the reading typed again in such a case.
- **Should a printed sheet keep its tolerance?** Ann's sheet says 20 mm, so she takes no repeat of −100 out and +115 back. A scientist makes it 10 mm before she types it in. She can't hand it in now unless she goes back to the beach, makes up a repeat or alters a reading. If the line is retired meanwhile, she can't type the sheet in at all.
- **Should a comparison of two surveys from one day say which is whose?** With Ann's and Bo's for Jul 10, the heading, the legend and the readout call both "Jul 10, 2026". The net is −4.50 m³/m whichever is chosen first, so it doesn't show whose profile is the lower. That's the screen for judging a check walk.
- **Should a repeat start on Fall when both readings say that the ground rises?** After +115 out and −160 back, typing `118` saves −118, and that counts in the heights. Fall is plainly selected, and the step is marked "Repeat matches neither", but nothing asks the volunteer to look again.
