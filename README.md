# Beach Profile Field Guide

This web app shows where a beach has gained or lost sand. A scientist sets up fixed lines that run from a marker toward the sea. Volunteers walk a line with two poles, and enter the rise or fall at each step, on the way out and again on the way back. The app draws the beach's profile, and asks for a repeat wherever the two readings disagree. The scientist accepts finished surveys, and anyone who is signed in can then compare two of them, or follow the trend of a line or of a zone such as its dune.

SPEC.md is the owner's brief, and NOTES.md has the rest of the rules.

## Try it
You need Stet, and Node 22.15 or later. Start the server from this folder:

    ADMIN_EMAIL=you@example.com ADMIN_PASSWORD=a-long-password stet run --watch

1. Open http://127.0.0.1:8081, and sign in with that address and password. You're the admin, who is a scientist too. A scientist may walk a survey and accept it, so one account is enough here.
2. Press "Set up a line". Type `Tern Bay` as the beach and `North` as the name, and leave the step length at 2 m and the tolerance at 20 mm. Press "Set up the line".
3. Press "Start a survey", set the date to June 10, 2026, and press "Begin at the marker".
4. Walk out. Fall is already selected. Click in the field below it, and type `100`, `200` and `300`, with Enter after each. Those are millimeters.
5. Press "Turn back at 6 m". Rise is now selected. Enter `300`, `200` and `100` in the same field.
6. Press "Hand it in", then "Accept", and then "Accept it".
7. Press "Tern Bay · North", above the heading, to go back to the line. Do steps 3 to 6 again for July 10, 2026, with `150`, `250` and `300` on the way out, and `300`, `250` and `150` on the way back.
8. Go back to the line, and press "Compare surveys".

The net change is **−0.40 m³/m**, so each meter of shore has lost 0.40 cubic meters of sand. That's because July's ground is 50, 100 and 100 mm lower than June's at the three poles, which are 2 m apart.

Other people join as volunteers, with a code that's mailed to them. While you're trying it out, `stet run` prints that mail. An admin makes people scientists on the People screen, and admins can demote or disable each other.

## What's proved, and what's only tested
The proofs cover the server and the arithmetic, for every input. They don't cover the page, so they don't show that what you type is what's sent, or that a reply is shown rightly. Here "scientist" includes admins, and a survey *counts* if it's accepted and not set aside.

### Proved
- **Heights.** Each is the exact sum of the outward readings, with repeats in their place. The walk back changes none of them.
- **Sand.** Two surveys are compared only over the ground that both covered, and in a zone only if both reach its end. The net change is exactly the area between their profiles. The sand gained and the sand lost are each rounded down to a square millimeter at each step.
- **Repeats.** On the way back, the server asks for one at just those steps that have none yet, and whose readings disagree by more than the survey's tolerance. A survey can't be handed in while anything is left to measure.
- **Changes to a survey.** Starting, recording, correcting, handing in, discarding your own and each decision of a scientist succeed just when the person may do so and the request is valid. Each saves what was asked, and changes no other survey. A request that's based on an old version of the survey is refused, though a change of the date or notes checks only those two.
- **Ownership.** Only its volunteer can change a survey's readings, date or notes. Nobody else can discard it while their account is enabled.
- **Acceptance.** Only a scientist can accept a survey, and only as it was handed in. After that it can't be changed or removed, except that a scientist can set it aside and bring it back.
- **Lines.** Only a scientist can set up, change or delete a line or its zones. A line's step length never changes, and a line that has surveys can't be deleted.
- **Which surveys are used.** A comparison runs from the earlier survey to the later, by their saved readings. A survey's change is against the counting one just before it, and a trend uses all that count and cover its ground. A notice of the same date has only that line's other surveys for that date. While a survey is set aside, the trends, the cards and the change on each other survey's screen are as if it had never been made.
- **Privacy.** A volunteer is sent only their own surveys and the accepted ones. No call that looks inside surveys has a reply that depends on one which the person may not see.
- **Drift.** The closing error is the exact sum of the readings out and back. Its limit is proved exact for 1, 4, 9, 16 steps and so on. For other lengths it's only proved to lie between one tolerance and a tolerance for each step.

The proofs take Stet's word for who is signed in, for which accounts are disabled, for the store, and that a later survey gets a higher id. They say nothing of a call that panics, or of rows that another release saved. Those of ownership, acceptance and lines also cover calls that are added later, but the rest don't. The proof of privacy leaves out timing, what a new survey's id tells, and the calls that count surveys or look up their owners without looking inside. Those calls are only tested.

A few rules are checked on every save instead. For example, no two lines on a beach have the same name, and only a scientist can set someone else's name.

### Only tested
- Everything that the page does is only tested. That includes its figures, charts and downloads, sending a reading for the step and direction that it was typed for, putting off a repeat, and telling a scientist that a survey changed during their review.
- So are accounts and roles, the names and messages that are shown with a survey, and keeping email addresses from volunteers.
- So are the stretches of gain and loss, the mark on a repeat that matches neither reading, and which surveys are counted toward a volunteer's limit of 200.
- So is the success of a valid request to change a line's setup or to discard a disabled account's surveys.
- So is all that happens over a real connection, such as lost replies, races and restarts.

To check it all, run `stet prove --thorough`, and then `stet test --thorough --scripts`. One of the scripts needs Python 3.

## Limits
A reading is a whole number of millimeters, up to 5,000 either way, and a survey has up to 500 steps. A step is 0.25 to 20 m long, a tolerance is 1 to 500 mm, and a line has up to six zones. A volunteer who has 200 surveys that aren't accepted can't start another, until one is accepted or discarded.

### On the beach
- Each reading needs a connection to be saved. For a beach with no signal, each line has a sheet to print and type in later.
- A printed sheet isn't tied to its line's setup. If the tolerance is tightened before you type it in, you may be asked for a repeat that you never took. If the line is retired, you can't start the survey at all.
- If a line is deleted and set up again with another step length, nothing can tell that an old sheet was for the old length. Starting a survey states the step length, so check it against the sheet.
- Only the open screen remembers that a repeat was put off. After a reload, a visit to another screen or a change from another device, it may be asked for early, and can be put off again.
- A repeat starts on Fall, or on the direction of the last repeat, even if both readings say that the ground rises. A repeat in the wrong direction is marked, but it still counts in the heights.
- Two volunteers who walk a line on the same day aren't told of each other's survey until it's accepted. A scientist is told of both.

### In a review or a comparison
- Hiding the outward readings on the way back guards against a glance, and not against cheating. Correcting a step, the download, a comparison and "Add steps at the sea end" all give them away.
- Corrections aren't marked. So a scientist can't tell if a volunteer changed a reading to agree, in place of taking a repeat.
- A repeat replaces only the outward reading. So a slip on the walk back stays in the closing error, and can bring a warning of drift when the heights are right.
- One very short survey shortens its line's trend over shared ground, and the next survey's change covers only that much. Set it aside, or follow a zone instead.
- A comparison's heading and charts name each survey by its date alone, so they don't show which is whose if both are from one day.

### Known bugs
- If you choose fewer rows per page in a table of readings, and then remove steps until there are 50 or fewer, the page buttons go and some rows can't be reached. A reload cures it.
- On a phone that's 360 px wide or less, a chart's readout can run off the edge of the screen.

## Finding your way
- share/ has the arithmetic, which the server and the page both use. Start with profile.stet and sand.stet.
- src/ is the server. state.stet has the tables and their rules, access.stet says who may do what, and survey.stet is a survey's life. privacy.stet and never_made.stet are only proofs.
- The .tests files in src/ include the scenes, which drive the page. Their shared helpers are in shore.tests, for calling the server, and screens.tests, for working the page.
- site/src/ is the page, which starts in app.stet. agenda.stet picks the next reading, slope.stet reads its sign, and typing.stet knows which step it was typed for. moved_steps.stet says when a step's number can't be trusted, and reviewing.stet keeps what a scientist has seen.

The page uses Stet's look, data tables, dialogs, toasts, icons and avatars. The charts are drawn by hand, since there's no part for them. These parts were left:
- The printed field sheet doesn't use extra/data_table, since it's blank paper with nothing to sort or page.
- Corrections don't use that table's grid, since it edits a signed number, and a phone's keypad has no minus sign.
- The charts don't use extra/zoomable, since it would scale their labels too, and take the drags that read out heights.
- Those readouts don't use widgets/tooltips, since they follow the pointer along a line and don't belong to one element.
- Accept and Send back don't use calls.deciding_on, since it forgets a change when its screen is left, as for a comparison.
- The question on People is a dialog.AlertDialog, since dialog.confirm drops a question whose button has gone.
- Two surveys are chosen in plain selects, since one line's are too few to need widgets/combobox.
- A zone's trend is chosen in a select too, since widgets/tabs can't fit seven names in that card.

## Putting it online
Stet's pages are experimental, and `stet doc KNOWN.pages` lists their known bugs. This one has been tried only in Chromium, and `--verify`, `stet deploy docker` and out/backup haven't been tried with it.

Data from before zones opens with no zones and nothing set aside. Back it up before you upgrade, since a release from before zones won't start on data that has either, unless it's told to drop them.

For a hosting service, run `stet release --verify --target x86_64-linux-gnu` and then `stet deploy docker`, which adds a Dockerfile and out/backup. Ship everything in out/, and give it these settings. `stet doc DEPLOY BACKUPS` has the rest.
- HOST=0.0.0.0 serves other machines, and PORT is 8080 by default. HOSTS lists the names that people call it by, separated by commas, such as notes.example.com or a router's nas.lan or nas.fritz.box. The server refuses any other, apart from an address or a local name such as localhost.
- STET_BEHIND_PROXY=https says that a proxy in front of it handles TLS. With no proxy, as on a local network, set it to `none`. Passwords and cookies then travel unencrypted.
- DATA is the folder that it saves in, which has to be on a disk that lasts. After the first start, set DATA_THERE=1, so that it won't start empty if that disk is missing. Back it up with `out/backup --from FOLDER --to NEW_FOLDER`, and never with cp.
- ADMIN_EMAIL and ADMIN_PASSWORD add an admin. Use an address that's yours, since its mail can reset the password. If no admin can sign in, a new address adds another.
- SMTP is the mail relay's HOST:PORT, and SMTP_LOGIN is user:password@HOST if it needs a login. MAIL_FROM is the sender's address, and SITE_URL is where a mail's links lead.
