# Notes

## Open questions about the spec
- **Who can clear away a stranger's surveys?** Nobody can, by rule 5, even once the account is disabled. One empty survey stops its line being deleted or given another step length. Each account can leave 200, and about 100 such accounts would make the scientists' log too large to load. The alternatives are to let a scientist discard a disabled account's surveys that aren't accepted, or to have people join only by invitation (share/joining.stet).
- **May two people have the same name?** They may, so a volunteer can take another's name, and a scientist who reviews their survey can't tell. The alternatives are to refuse a name that's taken, or to show scientists the volunteer's email address.
- **When does a line's step length become fixed?** At its first survey. Until then a scientist can change it under a volunteer who has printed a sheet or is about to begin, and those readings are then taken to be at the new length. The alternative is to fix it when the line is set up.
- **May a line that has accepted surveys be renamed?** It may, even to another beach, and its directions can be rewritten. Its old surveys then show the new names. The alternative is to allow only retiring it.
- **Should the walk back be blind?** The prompt doesn't show the outward reading, but the table under it does. A volunteer can also correct a reading until it agrees, or enter a repeat before walking back, and the scientist sees only the result. The alternatives are to hide the outward readings on the way back, and to show which were corrected.
- **Should one short survey shorten a line's whole trend?** It does, and for good, since an acceptance is final. The alternative is to let a scientist leave a survey out of the trend.
- **Does "any two" include surveys of different lines?** We take it that it doesn't, since they share no ground. Any two surveys of one line can be compared, even before they're accepted, and the comparison then says that it's provisional.
- **What if a repeat disagrees too?** The spec says to use it, so we do, and don't ask for another. The step is marked, and the scientist can send the survey back.
- **Can an acceptance be taken back?** The spec doesn't say, so it's final, and the scientist is asked to confirm it.
- **May a scientist accept their own survey?** They may, since a project may have only one. The survey says who walked it and who accepted it.

## Who may see and do what
| | Volunteer | Scientist | Admin |
|-|-|-|-|
| See the lines and the accepted surveys | yes | yes | yes |
| See a survey that isn't accepted | their own | all | all |
| Compare and download the surveys that they can see | yes | yes | yes |
| Start a survey, and correct, hand in or discard their own | yes | yes | yes |
| Set up, change, retire or delete a line | | yes | yes |
| Accept a survey, or send it back | | yes | yes |
| See email addresses, and invite or disable volunteers | | yes | yes |
| Give roles | | | yes |

Anyone can join, as a volunteer. A visitor who isn't signed in sees none of the data.

## Rules that must always hold
1. A height is the exact sum, in millimeters, of the outward readings from the marker to that point. Where a repeat was taken, it counts in place of the outward reading. A reading from the walk back never changes a height.
2. I'm asked for a repeat at every step where my two readings disagree by more than the tolerance, unless it has one already, and nowhere else.
3. A survey can't be handed in or accepted until every step has been measured both ways, and every repeat that was asked for has been taken.
4. Two surveys are compared only over the ground that both covered.
5. Nobody but me can change or discard my survey's readings, date or notes, or put a survey under my account.
6. Once a survey is accepted, nobody can change or remove it.
7. Only a scientist can accept a survey, and only as it was handed in and as they saw it.
8. Until my survey is accepted, only I and the scientists can see it.
9. Only a scientist can set up, change or delete a line.
10. A line is fixed once it has a survey: its step length can't change, it can't be deleted, and a survey never moves to another line.

## Other rules that a user would notice
- The marker is at distance 0 and height 0.
- Each reading is the rise or fall in the direction that the volunteer is walking, so a fall of 120 mm on the way out agrees with a rise of 120 mm on the way back. A repeat is taken toward the sea.
- A disagreement of exactly the tolerance needs no repeat.
- A survey keeps the tolerance that its line had when the survey was started.
- A reading is a whole number of millimeters, up to 5,000 either way. A survey has up to 500 steps. A step is 0.25 to 20 m long, and a tolerance is 1 to 500 mm.
- A volunteer who has 200 surveys that aren't accepted can't start another, until one is accepted or discarded.
- A survey's date can't be before 1900, or later than it is anywhere on Earth.
- A survey that has been handed in can still be corrected. It stays handed in, unless the correction leaves a reading missing or a repeat to take.
- A scientist who sends a survey back has to say why. That message is erased when the survey is accepted, since everyone can see the survey from then on.
- A comparison always runs from the earlier survey to the later one. Of two on the same day, the one that was started first is the earlier.
- Sand is measured in cubic meters for each meter of shoreline (m³/m), taking the ground to run straight between two poles.
- A line's trend uses only its accepted surveys, and only the ground that all of them covered.
- A retired line takes no new surveys, but those that were started can be finished and accepted.
- No two lines on a beach have the same name.
- A survey's change "since the last accepted" is against the accepted survey of its line that comes just before it by date.
- A line's chart has its latest five accepted profiles, and its download has all of them, with a row for each pole.
- On the way back, a repeat is asked for at once, while the poles are in place. The volunteer can put it off until they reach the marker.
- A repeat can also be entered as a correction, where none was asked for. It then counts like any other.
- People can change their own name, and their earlier surveys then show the new one.
- If a survey changes while a scientist has it open for review, their next Accept or Send back is stopped once, to tell them so.
- If what's asked for changes while a reading is typed and unsaved, that reading has to be typed again.
- A chart reads out its figures under the pointer, or by the left and right arrow keys while it has the focus.
