# Notes

A survey **counts** if it's accepted and not set aside. It **covers** a zone if it reaches the zone's end. An admin may do all that a scientist may.

## Rules that must always hold
1. A height is the exact sum, in millimeters, of the outward readings from the marker to that point. Where a repeat was taken, it counts in place of the outward reading. A reading from the walk back never changes a height.
2. A reading is saved for the step, the walk and the direction that I entered it for, or not at all.
3. I'm asked for a repeat at every step where my two readings disagree by more than the tolerance, unless it has one already, and nowhere else. Unless I've put it off, it's asked for at once, before I'm sent any nearer to the marker. Putting one off never passes to another step.
4. A survey can't be handed in or accepted until every step has been measured both ways, and every repeat that was asked for has been taken.
5. Two surveys are compared only over the ground that both covered. Every figure for a zone is for all of that zone and no other ground, between surveys that both covered it.
6. Nobody but me can change my survey's readings, date or notes, or put a survey under my account. Nobody else can discard it while my account is enabled.
7. Until my survey is accepted, only I and the scientists can see it.
8. Only a scientist can accept a survey, and only as it was handed in and as they saw it. If it changes during their review, they're told before they can accept it.
9. Once a survey is accepted, nobody can change or remove it. A scientist, and nobody else, can set it aside and bring it back, which leaves its readings, date, notes and acceptance as they were.
10. While a survey is set aside, trends, cards and other surveys' changes are as if it had never been made.
11. Only a scientist can set up, change or delete a line, or change its zones. Changing zones alters no survey.
12. A line's step length never changes. A line that has surveys can't be deleted, and a survey never moves to another line.
13. A volunteer is never given another person's email address.
14. A notice of other surveys names or counts only other surveys of that same line and date, and never one that's set aside.
15. No notice or warning stops anyone from starting, dating, handing in or accepting a survey, and none changes a figure.

## Other rules that a user would notice

### People
- A visitor who isn't signed in sees none of the data. Everyone else sees the lines, their zones and the accepted surveys, even those set aside. They can start a survey, and compare and download any that they can see.
- A scientist can invite or disable volunteers. Only an admin can give roles.
- People can change their own name, and their earlier surveys then show the new one.
- Two people may have the same name. So scientists see email addresses, and a survey's screen shows them its volunteer's, at every stage and even if the account is disabled. It's in no download.
- Disabling an account discards nothing. On People, a scientist can then discard all of a volunteer's surveys that aren't accepted, and an admin anyone's. It's offered only where there are some, and asks first, with the person's name, their address and the number of surveys.
- Agreeing to that is refused if the account has been enabled since the question was asked, even if it's disabled again. A survey that was accepted meanwhile stays, and the rest go.

### Lines
- A request that changes a line's step length is refused whole, and its edit screen says to set up a new line. A deleted line's name can be used again.
- A line can be renamed, even to another beach, and all of its surveys then show the new names.
- A scientist can retire a line. It then takes no new surveys, but those that were started can be finished and accepted.
- A survey keeps the tolerance that its line had when the survey was started.

### Recording
- A survey's date can't be before 1900, or later than it is anywhere on Earth.
- The marker is at distance 0 and height 0. Each reading is the rise or fall in the direction of walking, so a fall of 120 mm on the way out agrees with a rise of 120 mm on the way back.
- In every field for a reading, a leading `+`, `-` or `−` selects Rise or Fall, whether it's typed or pasted. Choosing a direction afterward removes the sign. The direction that's shown is the one that's saved, and a sign by itself is refused.
- A reading that's typed and unsaved has to be typed again if what's asked for changes, or its step may have been renumbered. Adding or removing a digit isn't enough.
- A reading that's begun while another is being saved counts only for the very next step of the same walk, out or back. It has to be typed again if either is a repeat, or if Save was pressed for it too soon. If the save fails, the first reading stays in the field, with its own direction.
- A repeat is taken toward the sea, and can also be entered as a correction, even before the walk back. Either way it counts, and no other is asked for. If it matches neither reading, its step is marked.
- A repeat can be put off until the volunteer reaches the marker. It stays with its step through the insertions and removals that are made on that screen. If the step is settled and later disagrees again, its repeat is asked for afresh.
- While a survey is being walked back, its own volunteer's screen hides the outward reading and the height of each step that has no back reading, and a note says why. That covers the table, the chart's readout, the height at the end, the reading that was just saved, and a repeat that was entered early. The chart keeps its shape.
- A survey that's corrected after it's handed in stays handed in, unless that leaves a reading missing or a repeat to take.
- If a survey's readings change while a correction or a missed step is open, nothing in that dialog can be saved or removed any more. It says why, and has to be canceled and begun again. It closes by itself only if there's no longer a step of that number, and nothing was typed.

### Reviewing
- A review begins when a scientist's screen first offers Accept. It goes on while they're on a comparison, or on a survey that they opened from it, however they then return. A reload, or any other move, ends it. A change to the survey during it stops their next Accept or Send back once, unless it's a correction that they made on that screen.
- "For your review" gives the closing error. It warns that the heights may have drifted if that's more, either way, than the survey's own tolerance times the square root of its number of steps.
- A scientist who sends a survey back has to say why. That message is erased when the survey is accepted, since everyone can see the survey from then on.

### Comparisons and trends
- Only surveys of one line are compared, and always from the earlier to the later. Of two on the same day, the one that was started first is the earlier. If either isn't accepted, the comparison says that it's provisional.
- The ground is taken to run straight between two poles.
- "Compare surveys" opens the last two surveys that count, or else the last two that aren't set aside. If the line has no such pair, it asks which two to compare.
- A survey's change "since the last accepted" is against the counting survey of its line that comes just before it. Its screen, the line's table and the line's card each give that survey's date, and the length that the change covers.
- A line's trend over shared ground uses the surveys that count, and only the ground that all of them covered.
- A line's chart has the profiles of its latest five surveys that count, each in its own color and pattern. "Download accepted" has every accepted survey, even one that's set aside, with a row for each pole.
- A chart reads out its figures under the pointer, or by the left and right arrow keys while it has the focus.

### Zones
- A line's zones can be changed at any time, even while it's retired. They go when it's deleted.
- A zone's name has up to 30 characters. No two on a line differ only in case, or in the spaces around them.
- A zone has a start and a farther end, in meters. Both are at poles, from the marker to step 500. Zones may overlap or leave gaps, and are listed by start, then end, then name, whatever its case.
- Saving or removing a zone is stopped if someone else has changed it meanwhile. So is deleting a line whose zones have changed.
- A zone's sand is the area between two profiles within it, with heights still summed from the marker.
- A zone's trend has every counting survey that covers it, against the earliest of those. It says how many counting surveys were too short, and says so if fewer than two cover it.
- The table of zones gives the date of the latest such survey, and its change since the first and since the one before, with their dates.
- A comparison marks the zones as far as its chart goes, and gives each one's gain, loss and net, or else says "Not covered".
- "Download zones" has a row for each zone and counting survey, by zone and then earliest first. Its last column is the trend's figure, exact to six decimals, or empty if the survey is too short.

### Setting aside
- Only an accepted survey can be set aside, and not twice. That takes a reason of up to 500 characters, which everyone can read, with who gave it and when. Any scientist can bring the survey back, which erases those. Either is stopped if someone else has done one of them meanwhile.
- Its status is then "Set aside" in lists and downloads. It still shows its own change, and it can be compared by choice, with a warning.

### Other surveys for the same date
- "Start a survey" and "Date and notes" have a notice of the line's other surveys for the date in the form. It follows that date, and is absent while it's blank or invalid. A survey's screen has one for its saved date, unless that survey is set aside. There it comes after the panel for readings, and before the review.
- It names or counts only the surveys that the person may see, and isn't shown if there are none. It gives the volunteer, status and length of the first five that were started, each with a link, and says how many more there are.
