# Notes

## Open questions about the spec
- **Should one short survey shorten a line's whole trend?** It does, and for good, since an acceptance is final. The alternative is to let a scientist leave a survey out of the trend.
- **What about a sheet that was printed for a line that's then replaced?** A line with no surveys can be deleted, and set up again under the same name with another step length. Readings from the old sheet can then be typed into the new line, and only the distances in each prompt show the mistake. The alternative is to have the volunteer confirm the step length when they start.

## Who may see and do what
| | Volunteer | Scientist | Admin |
|-|-|-|-|
| See the lines and the accepted surveys | yes | yes | yes |
| See a survey that isn't accepted | their own | all | all |
| Compare and download the surveys that they can see | yes | yes | yes |
| Start a survey, and correct, hand in or discard their own | yes | yes | yes |
| Set up, change, retire or delete a line | | yes | yes |
| Accept a survey, or send it back | | yes | yes |
| See email addresses, and invite or disable volunteers | | yes | yes |
| Discard a disabled account's surveys that aren't accepted | | a volunteer's | anyone's |
| Give roles | | | yes |

Anyone can join, as a volunteer. A visitor who isn't signed in sees none of the data.

## Rules that must always hold
1. A height is the exact sum, in millimeters, of the outward readings from the marker to that point. Where a repeat was taken, it counts in place of the outward reading. A reading from the walk back never changes a height.
2. I'm asked for a repeat at every step where my two readings disagree by more than the tolerance, unless it has one already, and nowhere else.
3. A survey can't be handed in or accepted until every step has been measured both ways, and every repeat that was asked for has been taken.
4. Two surveys are compared only over the ground that both covered.
5. Nobody but me can change my survey's readings, date or notes, or put a survey under my account. Nobody else can discard it while my account is enabled.
6. Once a survey is accepted, nobody can change or remove it.
7. Only a scientist can accept a survey, and only as it was handed in and as they saw it.
8. Until my survey is accepted, only I and the scientists can see it.
9. Only a scientist can set up, change or delete a line.
10. A line's step length never changes. A line that has surveys can't be deleted, and a survey never moves to another line.
11. A volunteer is never given another person's email address.

## Other rules that a user would notice
- The marker is at distance 0 and height 0.
- Each reading is the rise or fall in the direction that the volunteer is walking, so a fall of 120 mm on the way out agrees with a rise of 120 mm on the way back. A repeat is taken toward the sea.
- A disagreement of exactly the tolerance needs no repeat.
- A survey keeps the tolerance that its line had when the survey was started.
- A reading is a whole number of millimeters, up to 5,000 either way. A survey has up to 500 steps. A step is 0.25 to 20 m long, and a tolerance is 1 to 500 mm.
- A volunteer who has 200 surveys that aren't accepted can't start another, until one is accepted or discarded.
- On People, whoever may enable a disabled account can discard all of its surveys that aren't accepted, at any stage. It's offered only where there are some, and asks first, with the person's name, their address and the number of surveys. Disabling alone discards nothing.
- Agreeing to that is refused if the account has been enabled since the question was asked, even if it's disabled again. A survey that was accepted meanwhile stays, and the rest go.
- A survey's date can't be before 1900, or later than it is anywhere on Earth.
- A survey that has been handed in can still be corrected. It stays handed in, unless the correction leaves a reading missing or a repeat to take.
- A scientist who sends a survey back has to say why. That message is erased when the survey is accepted, since everyone can see the survey from then on.
- An acceptance is final. A scientist may accept their own survey.
- Only surveys of one line are compared. If either isn't accepted, the comparison says that it's provisional.
- A comparison always runs from the earlier survey to the later one. Of two on the same day, the one that was started first is the earlier.
- Sand is measured in cubic meters for each meter of shoreline (m³/m), taking the ground to run straight between two poles.
- A line's trend uses only its accepted surveys, and only the ground that all of them covered.
- Another step length needs a new line. A line's edit screen says so, and a request that changes the length is refused whole.
- A retired line takes no new surveys, but those that were started can be finished and accepted.
- No two lines on a beach have the same name.
- A line that has accepted surveys may be renamed, even to another beach, and those surveys then show the new names.
- A survey's change "since the last accepted" is against the accepted survey of its line that comes just before it by date.
- A line's chart has its latest five accepted profiles, and its download has all of them, with a row for each pole.
- On the way back, a repeat is asked for at once, while the poles are in place. The volunteer can put it off until they reach the marker.
- A repeat that disagrees too is used, and its step is marked. No other is asked for.
- A repeat can also be entered as a correction, where none was asked for, even before the walk back. It then counts like any other. Corrections aren't marked.
- While a survey is being walked back, its own volunteer's screen hides the outward reading and the height of each step that has no back reading, and a note says why. That covers the table, the chart's readout, the height at the end, the reading that was just saved, and a repeat that was entered early. The chart keeps its shape. Correcting a step and the download show everything.
- People can change their own name, and their earlier surveys then show the new one.
- Two people may have the same name. So on a survey's screen, scientists and admins see its volunteer's email address, at every stage and even if the account is disabled. It's in no download.
- If a survey changes while a scientist has it open for review, their next Accept or Send back is stopped once, to tell them so.
- If what's asked for changes while a reading is typed and unsaved, that reading has to be typed again.
- A chart reads out its figures under the pointer, or by the left and right arrow keys while it has the focus.
