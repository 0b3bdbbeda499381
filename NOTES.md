# Notes

## Open questions about the spec
There are none.

## Who may see and do what
| | Volunteer | Scientist | Admin |
|-|-|-|-|
| See the lines, their zones and the accepted surveys, even those set aside | yes | yes | yes |
| See a survey that isn't accepted | their own | all | all |
| Compare and download the surveys that they can see | yes | yes | yes |
| Start a survey, and correct, hand in or discard their own | yes | yes | yes |
| Set up, change, retire or delete a line | | yes | yes |
| Add, change or remove a line's zones | | yes | yes |
| Accept a survey, or send it back | | yes | yes |
| Set an accepted survey aside, or bring one back | | yes | yes |
| See email addresses, and invite or disable volunteers | | yes | yes |
| Discard a disabled account's surveys that aren't accepted | | a volunteer's | anyone's |
| Give roles | | | yes |

Anyone can join, as a volunteer. A visitor who isn't signed in sees none of the data.

## Rules that must always hold
1. A height is the exact sum, in millimeters, of the outward readings from the marker to that point. Where a repeat was taken, it counts in place of the outward reading. A reading from the walk back never changes a height.
2. I'm asked for a repeat at every step where my two readings disagree by more than the tolerance, unless it has one already, and nowhere else.
3. A survey can't be handed in or accepted until every step has been measured both ways, and every repeat that was asked for has been taken.
4. Two surveys are compared only over the ground that both covered.
5. Nobody but me can change my survey's readings, date or notes, or put a survey under my account. Nobody else can discard it while my account is enabled.
6. Once a survey is accepted, nobody can change or remove it. It can only be set aside, and brought back.
7. Only a scientist can accept a survey, and only as it was handed in and as they saw it.
8. Until my survey is accepted, only I and the scientists can see it.
9. Only a scientist can set up, change or delete a line.
10. A line's step length never changes. A line that has surveys can't be deleted, and a survey never moves to another line.
11. A volunteer is never given another person's email address.
12. Every figure for a zone is for all of that zone and no other ground, between surveys that both covered it.
13. While a survey is set aside, trends, cards and other surveys' changes are as if it had never been made.
14. Only a scientist can change zones, set a survey aside or bring it back, and none of these alters a survey's readings, date, notes or acceptance.
15. A notice of other surveys names or counts only other surveys of that same line and date, and never one that's set aside.
16. No notice or warning stops anyone from starting, dating, handing in or accepting a survey, and none changes a figure.
17. A reading is saved for the step, the walk and the direction that I entered it for, or not at all.
18. If a survey changes during my review, I'm told before I can accept it.
19. A repeat that I haven't put off is asked for at once, before I'm sent any nearer to the marker. Putting one off never passes to another step.

A survey **counts** if it's accepted and not set aside. It **covers** a zone if it reaches the zone's end.

## Other rules that a user would notice
- The marker is at distance 0 and height 0.
- Each reading is the rise or fall in the direction that the volunteer is walking, so a fall of 120 mm on the way out agrees with a rise of 120 mm on the way back. A repeat is taken toward the sea.
- In every field for a reading, a leading `+`, `-` or `−` selects Rise or Fall, whether it's typed or pasted. Choosing a direction afterward removes the sign. The direction that's shown is the one that's saved, and a sign by itself is refused.
- A disagreement of exactly the tolerance needs no repeat.
- A survey keeps the tolerance that its line had when the survey was started.
- A reading is a whole number of millimeters, up to 5,000 either way. A survey has up to 500 steps. A step is 0.25 to 20 m long, and a tolerance is 1 to 500 mm.
- A volunteer who has 200 surveys that aren't accepted can't start another, until one is accepted or discarded.
- On People, whoever may enable a disabled account can discard all of its surveys that aren't accepted, at any stage. It's offered only where there are some, and asks first, with the person's name, their address and the number of surveys. Disabling alone discards nothing.
- Agreeing to that is refused if the account has been enabled since the question was asked, even if it's disabled again. A survey that was accepted meanwhile stays, and the rest go.
- A survey's date can't be before 1900, or later than it is anywhere on Earth.
- A survey that has been handed in can still be corrected. It stays handed in, unless the correction leaves a reading missing or a repeat to take.
- A scientist who sends a survey back has to say why. That message is erased when the survey is accepted, since everyone can see the survey from then on.
- An acceptance is final. A scientist may accept their own survey.
- Only surveys of one line are compared. If either isn't accepted, the comparison says that it's provisional.
- A comparison always runs from the earlier survey to the later one. Of two on the same day, the one that was started first is the earlier.
- Sand is measured in cubic meters for each meter of shoreline (m³/m), taking the ground to run straight between two poles.
- A line's trend over shared ground uses only the surveys that count, and only the ground that all of them covered. So it's as short as the shortest of them.
- Another step length needs a new line. A line's edit screen says so, and a request that changes the length is refused whole.
- A line with no surveys can be deleted, and set up again under the same name with another step length. Starting a survey states the step length, and asks for no confirmation of it.
- A retired line takes no new surveys, but those that were started can be finished and accepted.
- No two lines on a beach have the same name.
- A line that has accepted surveys may be renamed, even to another beach, and those surveys then show the new names.
- A survey's change "since the last accepted" is against the counting survey of its line that comes just before it by date. Its screen, the line's table and the line's card each give that survey's date, and the length that the change covers.
- A line's chart has the profiles of its latest five surveys that count, each in its own color and pattern. "Download accepted" has every accepted survey, even one that's set aside, with a row for each pole.
- On the way back, a repeat is asked for at once, while the poles are in place. The volunteer can put it off until they reach the marker.
- A repeat that's put off stays with its step through the insertions and removals that are made on that screen. If the step is settled and later disagrees again, its repeat is asked for afresh.
- A repeat that disagrees too is used, and its step is marked. No other is asked for.
- A repeat can also be entered as a correction, where none was asked for, even before the walk back. It then counts like any other. Corrections aren't marked.
- While a survey is being walked back, its own volunteer's screen hides the outward reading and the height of each step that has no back reading, and a note says why. That covers the table, the chart's readout, the height at the end, the reading that was just saved, and a repeat that was entered early. The chart keeps its shape. Correcting a step and the download show everything.
- People can change their own name, and their earlier surveys then show the new one.
- Two people may have the same name. So on a survey's screen, scientists and admins see its volunteer's email address, at every stage and even if the account is disabled. It's in no download.
- If a survey changes during a scientist's review, their next Accept or Send back is stopped once, to tell them so. A correction that they make on that screen, to their own survey, stops nothing.
- A review begins when their screen first offers Accept. It goes on while they're on a comparison, or on a survey that they opened from it, however they then return. A reload, or any other move, ends it.
- "For your review" gives the closing error. It's a warning that the heights may have drifted if its size is more than the survey's own tolerance times the square root of its number of steps.
- If what's asked for changes while a reading is typed and unsaved, that reading has to be typed again. So does one whose step may have been renumbered. Adding or removing a digit isn't enough.
- A reading that's begun while another is being saved counts only for the very next step of the same walk, out or back. It has to be typed again if either is a repeat, or if Save was pressed for it too soon. If the save fails, the first reading stays in the field, with its own direction.
- If a survey's readings change while a correction or a missed step is open, nothing in that dialog can be saved or removed any more. It says why, and has to be canceled and begun again. It closes by itself only if there's no longer a step of that number, and nothing was typed.
- A chart reads out its figures under the pointer, or by the left and right arrow keys while it has the focus.

### Zones
- A line has up to six zones, which can be changed at any time, even while it's retired. They go when it's deleted.
- A zone's name has up to 30 characters. No two on a line differ only in case, or in the spaces around them.
- A zone has a start and a farther end, in meters. Both are at poles, from the marker to step 500.
- Zones may overlap or leave gaps. They're listed by start, then end, then name, whatever its case.
- Saving or removing a zone is stopped if someone else has changed it meanwhile. So is deleting a line whose zones have changed.
- A zone's sand is the area between two profiles within it, with heights still summed from the marker.
- A zone's trend has every counting survey that covers it, against the earliest of those. It says how many counting surveys were too short, and says so if fewer than two cover it.
- The table of zones gives the date of the latest such survey, and its change since the first and since the one before, with their dates.
- A comparison marks the zones as far as its chart goes, and gives each one's gain, loss and net. It says "Not covered" unless both surveys cover it.
- "Download zones" has a row for each zone and counting survey, by zone and then earliest first. Its last column is the trend's figure, exact to six decimals, or empty if the survey is too short.

### Setting aside
- Only an accepted survey can be set aside, and not twice. That takes a reason of up to 500 characters, which everyone can read, with who gave it and when. Any scientist can bring the survey back, which erases those.
- Either is stopped if someone else has set the survey aside or brought it back meanwhile.
- Its status is "Set aside" in lists and downloads. It still shows its own change, and it can be compared by choice, with a warning.
- "Compare surveys" opens the last two surveys that count, or else the last two that aren't set aside. If the line has no such pair, it asks which two to compare.

### Other surveys for the same date
- "Start a survey" and "Date and notes" have a notice of the line's other surveys for the date in the form. It follows that date, and is absent while it's blank or invalid. A survey's screen has one for its saved date, unless that survey is set aside.
- It has only the surveys that the person may see, so a volunteer is never told of someone else's before it's accepted, even as a count. It isn't shown if there are none. It asks for no confirmation.
- It gives each one's volunteer, status and length, with a link, in the order that they were started. It names the first five, and says how many more there are.
- On a survey's screen it comes before the review, but after the panel for readings, so that it doesn't move that panel.
