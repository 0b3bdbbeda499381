import calls { Seen }
import server/access_test { Customer }
import server/scenarios { TestClient, anonymous }
import server/two_worlds
import ../share/profile { Slot, Step }
import ./account { joined, rename_to, signed_in }
import ./main { play }
import ./people { invited }
import ./reset
import ./review
import ./shore {
  accepted, bring_back, day, enter, handed_in, new_line, new_zone, redating, seen_by, set_aside,
  walked_out,
}
import ./comparing
import ./fieldwork
import ./history
import ./lines
import ./same_day
import ./zones
import ./corrections

// This fails if a user can see or change what's another's, or use what's only for staff. It finds
// each export by itself. What the app is meant to share is listed here.
test "each route keeps users apart" with scenarios {
  set_time_limit(5m)
  access_test.run(play, set_up_users, [
    :shared("/_calls/account/join"),
    :shared("/_calls/reset/*"),
    :shared("/_calls/history/overview"),
    :shared("/_calls/lines/one"),
    :shared_reply("/_calls/log/all"),  // It has everyone's accepted surveys.
    :shared_input("POST /_calls/surveys/accepted_on", "line_id"),
    :shared_input("POST /_calls/history/of_line", "line_id"),
    :shared_input("POST /_calls/fieldwork/start", "line_id"),
  ])
}

// The test above lets a `:shared` route send anything. This one plays a scene twice, changing only
// a secret, and fails if any route then sends an outsider something different.
test "only staff can tell what a member's email address is" with scenarios {
  set_time_limit(5m)
  two_worlds.run(play, worlds => {
    (admin, (bo, _)) = (signed_in("admin"), invited("bo"))
    _ = worlds.secretly_either(
      owner: admin,
      outsiders: [bo, anonymous()],
      () => admin.post_call(Server.people.invite("Ann", "ann@example.com", :volunteer)),
      () => admin.post_call(Server.people.invite("Ann", "amy@example.com", :volunteer)),
    )
  })
}

test "other volunteers can't tell which of two people with one name walked a survey"
    with scenarios {
  set_time_limit(5m)
  two_worlds.run(play, worlds => {
    (admin, (bo, _), north) = (signed_in("admin"), invited("bo"), new_line())
    (ann, amy) = (joined("ann"), joined("amy"))
    rename_to(amy, "ann")
    _ = worlds.secretly_either(
      owner: admin,
      outsiders: [bo, anonymous()],
      () => admin.post_call(Server.people.volunteer_address(accepted(ann, north, [-30]))),
      () => admin.post_call(Server.people.volunteer_address(accepted(amy, north, [-30]))),
    )
  })
}

test "other volunteers can't tell what's in a survey that hasn't been accepted" with scenarios {
  set_time_limit(5m)
  two_worlds.run(play, worlds => {
    (ann, bo, north) = (joined("ann"), joined("bo"), new_line())
    _ = handed_in(bo, north, [-10, -20], on: "2027-02-01")
    id = handed_in(ann, north, [-30])
    ann.send(Server.fieldwork.walk_on(seen_by(ann, id)))
    (seen, slot) = (seen_by(ann, id), Slot { leg: :out, index: 1 })
    _ = worlds.secretly(
      owner: ann,
      outsiders: [bo, anonymous()],
      () => ann.post_call(Server.fieldwork.record(seen, slot, -77)),
    )

    _ = bo.post_call(Server.corrections.change_step(seen, 1, :remove))
    _ = anonymous().post_call(Server.reset.set_password("a-guess", "a-password"))
    _ = invited("cy")  // This sets a password with a real code.
  })
}

test "other volunteers can't tell that there's a survey waiting for review" with scenarios {
  set_time_limit(5m)
  two_worlds.run(play, worlds => {
    (ann, bo, north) = (joined("ann"), joined("bo"), new_line())
    _ = accepted(bo, north, [-10, -20], on: "2027-01-01")
    own = handed_in(bo, north, [-15, -20], on: "2027-02-20")
    _ = worlds.secretly(owner: ann, outsiders: [bo, anonymous()], () => {
      id = handed_in(ann, north, [-30], on: "2027-02-01")
      ann.post_call(Server.fieldwork.hand_in(seen_by(ann, id)))
    })

    _ = bo.post_call(Server.same_day.for_date(north, day("2027-02-01"), none))
    _ = bo.post_call(Server.corrections.change_step(seen_by(bo, own), 1, :remove))
    _ = anonymous().post_call(Server.reset.set_password("a-guess", "a-password"))
    _ = invited("cy")  // This sets a password with a real code.
  })
}

// List what a lower role may use after `except`, so that a route that's added later is refused too.
const only_for_admins = """
  /_calls/people/* except /_calls/people/list /_calls/people/invite /_calls/people/withdraw
  /_calls/people/set_disabled /_calls/people/discard_surveys /_calls/people/volunteer_address
  """

// This is called for each of two users, on one server. If the test can't make an export work, it
// prints a line to add here, and a release waits for that.
fn set_up_users(name: Str) -> Customer {
  (user, signed_out, admin) = (joined(name), joined("old-{name}"), signed_in("admin"))
  expect signed_out.post("/_calls/sign_out", "").status() == 204
  ((clerk, _), (leaver, leaver_id)) =
    (invited("clerk-{name}", :scientist), invited("left-{name}", :scientist))

  // Everyone sees every line, so its name has to be one that gives neither user away.
  line_id = new_line("Line {admin.send(Server.history.overview()).size + 1}")
  for zone_name in ["Dune", "Berm"] { _ = new_zone(line_id, zone_name, 0, 2) }
  clerk.send(Server.zones.remove(line_id, Seen.of(clerk.send(Server.lines.one(line_id)).zones[0])))
  walk_on_line(user, clerk, line_id)
  admins = accepted(admin, line_id, [-10])
  set_aside(clerk, admins)
  bring_back(clerk, admins)
  _ = walked_out(leaver, line_id, [-10])
  Customer {
    people: [user],
    staff: [copy admin, copy clerk],  // They may see every user's data.
    staff_only: [
      "/_calls/review/*",
      "/_calls/zones/*",
      "/_calls/people/*",
      "/_calls/lines/* except /_calls/lines/one",
    ],
    refused: [(signed_out, "/_calls/account/my_name"), (clerk, only_for_admins)],
    leavers: [(leaver, admin.new_call(Server.people.set_disabled(leaver_id, true)))],
  }
}

// Sends each of a volunteer's calls, and leaves them a survey that's handed in.
fn walk_on_line(volunteer: TestClient, scientist: TestClient, line_id: Str) {
  kept = handed_in(volunteer, line_id, [-10, -20])
  id = handed_in(volunteer, line_id, [-10])
  _ = volunteer.send(Server.comparing.pair(kept, id))
  scientist.send(Server.review.send_back(seen_by(scientist, id), "Check this."))
  volunteer.send(Server.corrections.change_step(seen_by(volunteer, id), 0, :replace(Step {
    out: -90,
    back: 10,
  })))

  enter(volunteer, id, [-11])
  volunteer.send(Server.fieldwork.walk_on(seen_by(volunteer, id)))
  _ = volunteer.send(redating(volunteer, id))
  volunteer.send(Server.corrections.discard(seen_by(volunteer, id)))
}
