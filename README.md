# Beach Profile Field Guide

A shoreline survey log. A scientist sets up fixed lines from a marker toward the sea. Volunteers walk a line with two poles and enter each step's rise or fall, out and then back, and are asked for a repeat wherever the two disagree. The scientist accepts finished surveys, and anyone can then compare two to see where sand has come or gone. A line can have zones, such as its dune and its berm, each with a trend of its own, and a scientist can set a bad survey aside. A notice says when a line already has a survey for a date, and a review warns of a large closing error. SPEC.md is the brief, and NOTES.md has the rules and the open questions.

    ADMIN_EMAIL=you@example.com ADMIN_PASSWORD=a-long-password stet run --watch

Open http://127.0.0.1:8081 and sign in with those, to set up a line. Anyone else can join as a volunteer, with a code that's mailed to them, which `stet run` prints. The admin is a scientist too, and makes others scientists on the People screen. Admins can demote or disable each other. Running and testing it needs Node 22.15 or later, and one test script needs Python 3.

Each reading needs a connection to be saved. For a beach with no signal, each line has a sheet to print and type in later. If a line is deleted and set up again with another step length, don't use its old sheets: nothing can tell that their readings were taken at the old length. Starting a survey states the step length, so check it against the sheet.

A volunteer's notice has only the accepted surveys and their own, since the rest are private. So two volunteers who walk a line on the same day aren't told of each other until one survey is accepted. A scientist is told of both.

A volunteer can put off a repeat until they're back at the marker. Only the open screen remembers that. So after a reload, a visit to another screen or a change from another device, the repeat may be asked for again early, and can be put off again.

On the way back, a volunteer's own screen hides each step's outward reading and height until they've measured it again. That guards against a glance, and not against cheating. Correcting a step and the download still show everything, and so does the screen after "Add steps at the sea end". A comparison gives the heights too.

## What's proved
The proofs are about the server and the arithmetic. The page is only tested, so they don't show that what you type is what's sent, or that what's sent back is shown rightly. "Scientist" includes admins here.

For every change to the saved data:
- A survey belongs to the account that started it. No other can change its readings, date or notes. No other can discard it either, unless that account is disabled. Even then it takes an admin, or a scientist if the account is a volunteer's.
- Only a scientist can accept a survey, and only with the readings that it has while it's handed in. After that, nobody can change or remove it, though its volunteer and its line can still be renamed.
- Only a scientist can set an accepted survey aside or bring it back, and that leaves its readings, date, notes and acceptance as they were.
- Only a scientist can set up, change or delete a line, or change its zones. A line's step length never changes, and a line that has surveys can't be deleted. A survey starts on a line that's in use, and keeps its line and its tolerance.
- A new survey never leaves its volunteer with more than 200 that aren't accepted.

For the arithmetic, whatever the readings:
- Each height is the exact sum of the outward readings before it, with repeats in their place. The walk back changes no height.
- A comparison is the same as if both surveys had stopped where the shorter one did. Its net change is exactly the area between the two profiles, counting a loss as negative. The sand gained is the area where the later profile is on top, and the sand lost is the rest, each rounded down to a square millimeter at each step.
- A zone's sand is that same area between its two ends, with heights still summed from the marker. There's a figure just when both surveys reach its end.
- The closing error is the exact sum of the readings out and back. A repeat replaces only the outward reading, so a slip on the walk back stays in that sum.
- A closing error suggests drift if its size is more than the tolerance times the square root of the number of steps. That's proved for 1, 4, 9, 16 steps and so on. For other lengths the limit is tested, and only proved to lie between one tolerance and a tolerance for each step.

For recording and reviewing a survey:
- A survey starts with its line's tolerance. Once the volunteer has turned back, they're asked for a repeat at just those steps that have none yet, and whose readings disagree by more than that tolerance. Its status goes by the same rule, and so do handing it in and staying handed in after a correction. All of this goes by the readings as they now stand, so a step that's corrected until it agrees needs no repeat.
- Apart from a correction, the server takes only a reading that it's asking for. It saves that for the step which the page named, as out, back or a repeat, and changes no other reading.
- Each way to start, record, correct, hand in, discard, accept, send back, set aside or bring back a survey succeeds just when the person may do it and the request is valid. It then saves what was asked, and changes no other survey.
- Those changes are refused if the survey has changed since the version that the page sent. A change of the date or notes checks only that those two haven't changed.
- When a disabled account's surveys are discarded, all of its surveys that aren't accepted go, and every other survey stays as it was. Disabling or enabling an account changes no survey.
- A change to a line that succeeds saves what was asked, and touches no other line and no survey. A line is deleted only as it was seen, with its zones.
- Adding or changing a zone succeeds just when the line has room, the name is free, and both ends are at poles from the marker to step 500, with the end the farther. It saves what was asked, and leaves the zones in order. A zone is changed or removed only as it was seen, and none of this touches another zone, the rest of the line or a survey.

For what the server sends:
- A person is given just the surveys that they may see, as they were saved. A volunteer may see their own and the accepted ones, and a scientist all. Each list has all that belong in it, in order.
- The first screen is sent every line, and each line is sent as it was saved.
- A comparison runs from the earlier survey to the later, by their saved readings and their line's step length. Its change at each pole is the difference between the heights that are sent with it. It has each of the line's zones, by those same readings.
- A survey counts if it's accepted and not set aside. "Since the last accepted" is against the line's counting survey that comes just before, even on the same day. That holds on a survey's screen, in a line's table and on its card.
- The trend over shared ground uses all of the line's counting surveys, over the ground that all of them covered. It and "Since the last accepted" go by the line's own step length.
- A zone has a figure for each counting survey that covers it, against the earliest of those, and none for one that's too short. The latest of those surveys is also set against the first, and against the one before it.
- A notice is of just the other surveys of that line and date that the person may see and that aren't set aside. It lists the first five that were started, each with its status and length, and counts the rest. A survey that's set aside gets none.
- While a survey is set aside, the trends, the zones' figures, the latest profiles, the cards and the change on each other survey's screen are the same as if it weren't saved at all. That's proved in src/never_made.stet.
- No reply that's made from a saved survey depends on one that the person may not see, whether by a figure, a count, an order or a refusal. Nor can a change of theirs copy one to where they'd see it. That's proved in src/privacy.stet for every call that can look inside a survey.

### Where the proofs stop
- They begin at the arguments of an export, which is a call that the page can make, and end at its reply. They take Stet's word for who is signed in, for which accounts are disabled, for the store, and that a later survey gets a higher id. They say nothing of a call that panics.
- The rules "for every change" cover exports that are added later, but not rows that another release saved. The other claims cover only the exports that have them.
- The proof of privacy says nothing of timing, or of what a new survey's id tells. An export that counts the saved surveys, or reads their ids or indexes, without looking inside one is outside it too. Starting a survey counts the person's own, and deleting a line counts that line's. Scientists also look up whose a survey is, and count and discard a disabled account's.

## What's checked on every save
- A survey that's handed in or accepted has every step walked back, and every repeat that it needs. That's part of its type, so it holds for any change.
- Only an accepted survey is set aside. A line has up to six zones, and each runs from one pole to a farther one. Those are part of their types too.
- No two lines on a beach have the same name.
- Only a scientist can set someone else's name, or the count of how often an account has been enabled.

## What's only tested
- Everything on the page: each figure, table, chart and download, and what's hidden on the walk back. So is sending the version of a survey that the person saw, and stopping a scientist's decision when the survey has changed during their review, even while they were on a comparison.
- That the page sends a reading for the step, the walk and the direction that it was entered for, or not at all. That covers signs, readings that are typed ahead, and corrections that are open while the readings change.
- Which reading the panel asks for next, and that a repeat which is put off stays with its step.
- The page also picks the pair that "Compare surveys" offers, finds each zone's latest date and counts the surveys that were too short for it, so those are only tested.
- That a form asks for the notice of the date that's typed, and leaves out its own survey. That the review judges the closing error by the survey's own tolerance. That neither stops anyone on the page.
- How the sand divides into stretches, and the mark on a repeat that matches neither reading.
- The names that are shown beside a survey, and the review and the reason for setting it aside that are shown with it.
- That scientists see a survey's volunteer's email address, and that no volunteer is sent anyone else's. Only exports that take `Staff` send addresses.
- That the count which is held to 200 is of just that volunteer's surveys that aren't accepted.
- That a valid request to discard a disabled account's surveys succeeds, and that it's refused if the account was enabled and disabled again meanwhile.
- That a valid change to a line's setup is accepted, and everything about accounts and roles.
- That the exports which don't look inside a survey give none away.
- That people can do what they're allowed to over a real connection, with lost replies, races and restarts.

To run it all: `stet prove --thorough`, and then `stet test --thorough --scripts`.

## Finding your way
- share/ has the arithmetic, which the server and the page both use. Start with profile.stet and sand.stet.
- src/ is the server. state.stet has the tables and their rules, access.stet says who may do what, and survey.stet is a survey's life. privacy.stet and never_made.stet are only proofs. The .tests files include the scenes, which drive the page.
- site/src/ is the page, which starts in app.stet. agenda.stet picks the next reading, slope.stet has the field that every reading is typed in, and reviewing.stet keeps what a scientist has seen.

The page uses Stet's look, data tables, dialogs, toasts, icons and avatars. The charts are drawn by hand, since there's no part for them. These parts were left:
- extra/data_table for the printed field sheet, which is blank paper with nothing to sort or page.
- Its grid for corrections, since that edits a signed number, and a phone's keypad has no minus sign.
- extra/zoomable for the charts, since it would scale their labels too, and take the drags that read out heights.
- widgets/tooltips for those readouts, which follow the pointer along a line and don't belong to one element.
- calls.deciding_on for Accept and Send back, since it forgets a change when its screen is left, as for a comparison.
- dialog.confirm for the question on People, since it drops a question whose button has gone. That one is drawn as a dialog.AlertDialog.
- widgets/combobox for choosing two surveys, since one line's are few enough for a plain select.
- widgets/tabs for choosing a zone's trend, since seven names don't fit beside each other in that card. It's a plain select too.

## Putting it online
Stet's pages are experimental, and `stet doc KNOWN.pages` lists their known bugs.

Data from before zones opens with no zones and nothing set aside. Back it up before you upgrade, since a release from before zones won't start on data that has either, unless it's told to drop them.

For a hosting service, run `stet release --verify --target x86_64-linux-gnu` and then `stet deploy docker`, which adds a Dockerfile and out/backup. Ship everything in out/, and give it these settings. `stet doc DEPLOY BACKUPS` has the rest.
- HOST=0.0.0.0 serves other machines, and PORT is 8080 by default. HOSTS lists the names that people call it by, separated by commas, such as notes.example.com or a router's nas.lan or nas.fritz.box. The server refuses any other, apart from an address or a local name such as localhost.
- STET_BEHIND_PROXY=https says that a proxy in front of it handles TLS. With no proxy, as on a local network, set it to `none`. Passwords and cookies then travel unencrypted.
- DATA is the folder that it saves in, which has to be on a disk that lasts. After the first start, set DATA_THERE=1, so that it won't start empty if that disk is missing. Back it up with `out/backup --from FOLDER --to NEW_FOLDER`, and never with cp.
- ADMIN_EMAIL and ADMIN_PASSWORD add an admin. Use an address that's yours, since its mail can reset the password. If no admin can sign in, a new address adds another.
- SMTP is the mail relay's HOST:PORT, and SMTP_LOGIN is user:password@HOST if it needs a login. MAIL_FROM is the sender's address, and SITE_URL is where a mail's links lead.
