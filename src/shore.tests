// What the scenes share for calling the server as the page would, to get a survey to where a test
// begins. Those that work the page are in screens.tests, and the people come from account.tests and
// people.tests.
import calls { Edit, ExportCall, Seen }
import time
import server/scenarios { TestClient }
import ../share/profile { Reading, Step }
import ../share/units { Meters, Spacing, Tolerance }
import ../share/zone { Outline, ZoneName }
import ./account { signed_in }
import ./corrections
import ./fieldwork
import ./line { Setup }
import ./lines
import ./review
import ./survey { AsideReason, Day, Details }
import ./surveys { FullSurvey, Version }
import ./zones

pub fn day(text: Str) -> Day { time.Date.parse(text) else panic("that's a date") }

// Sets up a line at Tern Bay, and returns its id.
pub fn new_line(name: Str = "North", spacing: Spacing = 2, tolerance: Tolerance = 20) -> Text {
  signed_in("admin").send(Server.lines.add(Setup { beach: "Tern Bay", name, spacing, tolerance }))
}

pub fn set_tolerance(line_id: Str, tolerance: Tolerance) {
  admin = signed_in("admin")
  setup = admin.send(Server.lines.one(line_id)).setup
  _ = admin.send(Server.lines.change(line_id, Edit.of(setup, Setup { ..setup, tolerance })))
}

// The admin adds a zone, and its id is returned.
pub fn new_zone(line_id: Str, name: ZoneName, from: Meters, to: Meters) -> Text {
  signed_in("admin").send(Server.zones.add(line_id, Outline { name, from, to }))
}

pub fn shown_to(person: TestClient, id: Str) -> FullSurvey { person.send(Server.surveys.one(id)) }

pub fn seen_by(person: TestClient, id: Str) -> Seen<Version> {
  Seen.of(shown_to(person, id).version)
}

// Gives each reading to the first slot that's wanted.
pub fn enter(volunteer: TestClient, id: Str, readings: [Reading]) {
  for reading in readings {
    shown = shown_to(volunteer, id)
    volunteer.send(Server.fieldwork.record(Seen.of(shown.version), shown.wanted[0], reading))
  }
}

// Starts a survey and walks out, and returns its id.
pub fn walked_out(
  volunteer: TestClient,
  line_id: Str,
  out: [Reading],
  on: Str = "2027-03-01",
) -> Text {
  id = volunteer.send(Server.fieldwork.start(line_id, Details { day: day(on) }))
  enter(volunteer, id, out)
  id
}

// The same, but it's then walked back and handed in. The walk back agrees exactly, unless `back`
// has its readings, in the order that they're taken.
pub fn handed_in(
  volunteer: TestClient,
  line_id: Str,
  out: [Reading],
  on: Str = "2027-03-01",
  back: [Reading]? = none,
) -> Text {
  id = walked_out(volunteer, line_id, out, on)
  volunteer.send(Server.fieldwork.turn_back(seen_by(volunteer, id)))
  enter(volunteer, id, back else out.reversed().map(reading => Reading(-reading)))
  volunteer.send(Server.fieldwork.hand_in(seen_by(volunteer, id)))
  id
}

// Corrects one step of a survey that hasn't been accepted.
pub fn correct(volunteer: TestClient, id: Str, index: Int, step: Step) {
  volunteer.send(Server.corrections.change_step(seen_by(volunteer, id), index, :replace(step)))
}

// Each way to correct a survey that has a step, as its volunteer sees it now.
pub fn every_correction(volunteer: TestClient, id: Str) -> List<ExportCall<()>> {
  (seen, step) = (seen_by(volunteer, id), Step { out: 1, back: -1 })
  [
    Server.corrections.change_step(seen, 0, :replace(step)),
    Server.corrections.change_step(seen, 0, :insert_before(step)),
    Server.corrections.change_step(seen, 0, :remove),
    Server.corrections.discard(seen),
  ]
}

pub fn redating(volunteer: TestClient, id: Str) -> ExportCall<Details> {
  change = Edit.of(shown_to(volunteer, id).details, Details { day: day("2020-01-01") })
  Server.corrections.change_details(id, change)
}

pub fn accept(id: Str) {
  admin = signed_in("admin")
  admin.send(Server.review.accept(seen_by(admin, id)))
}

// Hands a survey in, and then the admin accepts it.
pub fn accepted(
  volunteer: TestClient,
  line_id: Str,
  out: [Reading],
  on: Str = "2027-03-01",
) -> Text {
  id = handed_in(volunteer, line_id, out, on)
  accept(id)
  id
}

pub fn set_aside(scientist: TestClient, id: Str, reason: AsideReason = "The poles were bent") {
  scientist.send(Server.review.set_aside(seen_by(scientist, id), reason))
}

pub fn bring_back(scientist: TestClient, id: Str) {
  scientist.send(Server.review.bring_back(seen_by(scientist, id)))
}
