# Reviews

## 2027-01-09, of d8a2bf2
I read the server, the page and their claims. On the page I tried odd readings, dates and names, a German browser, downloads, the log's search, a phone's width, and reloads, slow saves and lost replies in the middle of typing. On the built server I tried a visitor, another volunteer, a repeated request, eight saves at once, extreme arguments, a kill and a restart, and 1,000 surveys on one line, where the queries that I timed took under 40 ms. I found no fault in the server or the arithmetic.

### Bugs
All three are on the page, and were seen in Chromium too. The line has steps of 2 m and a tolerance of 20 mm.

1. **In a correction, a reading that's typed with a plus is saved as a fall.**
   - Input: hand in −100, −5 and −300, with a walk back that agrees. Press "Correct step 2", type `+8` in Out, and save.
   - Right answer: a rise of 8 mm, or a refusal, as `-40` gets there. The field sheet says to write "+ for a rise", the table shows rises that way, and typing `+40` in the panel for readings saves a rise.
   - What happened: −8 was saved with no message. The step says "Agrees", the survey stays handed in, and every height from there on is 16 mm too low.
   - The same happens wherever Fall is selected: `+32` as a repeat saved −32, and `+40` as an inserted step saved −40. So did pasting `+40` into the panel for readings.

2. **A reading that's typed while the last one is being saved can become a repeat, in the other direction.**
   - Input: walk out −100, −200 and −300, and turn back. With replies 3 s late, type `100` and Enter for step 3. Type step 2's `200` straight away, as when copying a sheet, while the panel still says "Walking back". Press Enter once the save has finished.
   - Right answer: the 200 is refused, since step 3 now needs a repeat. NOTES.md says "If what's asked for changes while a reading is typed and unsaved, that reading has to be typed again".
   - What happened: the heading changed to "Please repeat", Rise changed to Fall, and the 200 stayed in the field. Enter saved it as step 3's repeat, −200, so the height at the end became −500 mm in place of −600. The step is marked "Repeat matches neither", but its real repeat is never asked for, and the survey can be handed in.

3. **The table of readings can hide half of a survey, with no way to turn the page.** This one is small, and a reload cures it.
   - Input: on a survey of 51 steps, set "Rows per page" to 25, and remove a step.
   - Right answer: all 50 steps can still be read and corrected.
   - What happened: the table has 25 rows, and the page buttons and "Rows per page" have gone.

### For the owner to decide
These follow NOTES.md or README.md, but each could hurt a user. I tried them all.
- **Should Bo be told of Ann's survey before it's accepted?** She has handed in Jul 10, and his "Start a survey" for Jul 10 shows nothing. So the ticket's wasted low tide still happens. This is the open question in NOTES.md.
- **Should a slip on the walk back warn of drift, once a repeat has settled it?** Four steps agree exactly, but for one that's −300 out and +30 back, and whose repeat is −300. The review says "The closing error is −270 mm, so the heights may have drifted", though they're right. Scientists may learn to ignore that warning.
- **Should a scientist be told of corrections?** A volunteer who is asked to repeat −100 out and +400 back can change the +400 to +100 instead. The review then says "They all agree to within 20 mm". They can also read the hidden outward readings by pressing "Add steps at the sea end".
- **Should a very short survey be the one that the next is set against?** With the ticket's June and July surveys, accepting one step for Jun 20 takes the card from −9.00 to "−0.01 m³/m since Jun 20, 2026, over 2 m", and cuts the trend to 2 m. Setting it aside is the way out.
- **Should a deleted line's name be usable with another step length?** After North is deleted and set up again at 5 m, readings from its 2 m sheet are accepted as 5 m steps. README.md warns of this, but a volunteer doesn't read that.
