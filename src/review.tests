import tasks
import test_tabs { BrowserTab, css }
import server/scenarios { TestClient, becomes_true, kill, start, wait }
import ../share/profile { Reading, Step }
import ./account { joined, signed_in }
import ./fieldwork
import ./main { play }
import ./people { invited }
import ./screens { heights, save }
import ./shore {
  accepted, correct, enter, every_correction, handed_in, new_line, redating, seen_by, set_tolerance,
  shown_to, walked_out,
}
import ./corrections

with scenarios

test "a scientist accepts a survey, which everyone can then see" with test_tabs {
  play(() => {
    (ann, bo, (sue, _)) = (joined("ann"), joined("bo"), invited("sue", :scientist))
    address = "/surveys/{handed_in(ann, new_line(), [100, -300])}"
    (anns, bos) = (ann.open_tab(address, browser: "ann"), bo.open_tab(address, browser: "bo"))
    expect bos.is_visible("That survey has been discarded, or isn't yours to see.")
    expect anns.is_visible("Correct step 1") and not anns.is_visible("Accept")

    office = sue.open_tab(address)
    expect office.texts(css(".findings li")) == [
      "Every step was walked both ways.",
      "They all agree to within 20 mm.",
      "The closing error is 0 mm.",
    ]
    office.click("Accept")
    office.click("Accept it")
    expect becomes_true(2s, () => anns.is_visible("Accepted by sue on Mar 1, 2027."))
    expect not anns.is_visible("Correct step 1") and not office.is_visible("Accept")
    bos.reload()
    expect heights(bos) == ["+100", "−200"]
  })
}

test "a scientist is told the survey's own tolerance, and not its line's" with test_tabs {
  play(() => {
    north = new_line(tolerance: 50)
    id = handed_in(joined("ann"), north, [100])
    set_tolerance(north, 5)
    expect signed_in("admin")
      .open_tab("/surveys/{id}")
      .is_visible("They all agree to within 50 mm.")
  })
}

test "a survey whose steps all agree is warned of if it closes far off, and can still be accepted"
    with test_tabs {
  play(() => {
    ann = joined("ann")
    id = handed_in(ann, new_line(), List.filled(30, -89), back: List.filled(30, 71))
    office = signed_in("admin").open_tab("/surveys/{id}")
    expect office.texts(css(".findings .success"))
      == ["Every step was walked both ways.", "They all agree to within 20 mm."]
    expect office.texts(css(".findings .warning"))
      == ["The closing error is −540 mm, so the heights may have drifted."]

    office.click("Accept")
    office.click("Accept it")
    expect shown_to(ann, id).progress is :accepted
    expect heights(office).last() == "−2,670"
  })
}

test "the closing error is a warning just past its limit, by the survey's own tolerance"
    with test_tabs {
  play(() => {
    (ann, north) = (joined("ann"), new_line())
    (back, tone, finding) = each(
      ([90, 90, 90, 90], "success", "−40 mm."),
      ([90, 89, 90, 90], "warning", "−41 mm, so the heights may have drifted."),
      ([110, 110, 110, 111], "warning", "+41 mm, so the heights may have drifted."),
    )
    id = handed_in(ann, north, [-100, -100, -100, -100], back: back.map(it => Reading(it)))
    set_tolerance(north, each(5, 50))
    office = signed_in("admin").open_tab("/surveys/{id}")
    expect office.texts(css(".findings .{tone}:last-child")) == ["The closing error is {finding}"]
  })
}

test "a survey that began with a wider tolerance may close farther off without a warning"
    with test_tabs {
  play(() => {
    (ann, north) = (joined("ann"), new_line(tolerance: 50))
    (back, tone, finding) = each(
      ([75, 75, 75, 75], "success", "−100 mm."),
      ([75, 74, 75, 75], "warning", "−101 mm, so the heights may have drifted."),
    )
    id = handed_in(ann, north, [-100, -100, -100, -100], back: back.map(it => Reading(it)))
    set_tolerance(north, 20)
    office = signed_in("admin").open_tab("/surveys/{id}")
    expect office.texts(css(".findings .{tone}:last-child")) == ["The closing error is {finding}"]
    expect office.count(css(".findings .warning")) == Int(tone == "warning")
  })
}

test "a survey is sent back with a reason, which is gone once it's accepted" with test_tabs {
  play(() => {
    (ann, (sue, _)) = (joined("ann"), invited("sue", :scientist))
    id = handed_in(ann, new_line(), [100, -300])
    office = sue.open_tab("/surveys/{id}")
    office.click("Send back")
    office.type("What needs another look?", "Step 2 is steep.")
    office.click("Send it back")
    expect office.is_visible("Sent back") and not office.is_visible("Accept")

    tab = ann.open_tab("/surveys/{id}", browser: "ann")
    expect tab.texts(css(".decision")) == ["sue sent this back on Mar 1, 2027: “Step 2 is steep.”"]
    tab.click("Correct step 2")
    tab.type("Repeat in millimeters", "130")
    tab.click("Save")
    tab.click("Hand it in")
    office.reload()
    expect office.texts(css(".findings li"))[1..] == [
      "1 step was repeated.",
      "1 repeat matches neither reading.",
      "The closing error is +170 mm, so the heights may have drifted.",
    ]

    sue.send(Server.review.accept(seen_by(sue, id)))
    expect shown_to(joined("bo"), id).review?.message == ""
  })
}

test "an accepted survey can't be corrected, reopened or sent back, even after a restart" {
  play(() => {
    (ann, (sue, _)) = (joined("ann"), invited("sue", :scientist))
    id = handed_in(ann, new_line(), [100])
    sue.send(Server.review.accept(seen_by(sue, id)))
    kill()
    start([])

    (seen, final) =
      (seen_by(ann, id), "This survey has been accepted, so it can't be changed any more.")
    for call in every_correction(ann, id) { expect ann.send(call) fails e and e.message == final }
    expect ann.send(redating(ann, id)) fails e and e.message == final
    expect ann.send(Server.fieldwork.walk_on(seen)) fails e and e.message == final
    expect ann.send(Server.fieldwork.hand_in(seen)) fails e and e.message == final
    expect sue.send(Server.review.send_back(seen, "Hm.")) fails e
      and e.message == "This survey has already been accepted."
  })
}

test "a volunteer can't review a survey, and a scientist can't until it's handed in" {
  play(() => {
    (ann, (sue, _), north) = (joined("ann"), invited("sue", :scientist), new_line())
    finished = seen_by(ann, handed_in(ann, north, [100]))
    expect ann.send(
      each(Server.review.accept(finished), Server.review.send_back(finished, "Hm."))
    ) fails e and e.message == "Only a scientist can review a survey."
    expect sue.send(Server.review.accept(seen_by(sue, walked_out(ann, north, [100])))) fails e
      and e.message.contains("has yet to hand it in")
  })
}

test "a scientist who is made a volunteer can't accept from the screen that they had open" {
  play(() => {
    (ann, (sue, sues_id)) = (joined("ann"), invited("sue", :scientist))
    seen = seen_by(sue, handed_in(ann, new_line(), [100]))
    signed_in("admin").send(Server.people.set_role(sues_id, :volunteer))
    expect sue.send(Server.review.accept(seen)) fails e and e.kind is :not_found
  })
}

test "a survey that's corrected under the scientist's eyes isn't accepted unread" with test_tabs {
  play(() => {
    (ann, (sue, _)) = (joined("ann"), invited("sue", :scientist))
    id = handed_in(ann, new_line(), [100])
    office = sue.open_tab("/surveys/{id}")
    office.click("Accept")
    ann.send(Server.corrections.change_step(seen_by(ann, id), 0, :replace(Step {
      out: 900,
      back: -900,
    })))

    wait(2s)
    office.click("Accept it")
    expect office.has_text(css("body"), "has changed since")
    expect shown_to(ann, id).progress is :handed_in
  })
}

type Rework = correct | upset | insert | extend | redate | answer_a_query

// Changes a survey that's handed in, and hands it in again. Each wait lets a page draw that stage.
fn rework(ann: TestClient, id: Str, how: Rework) {
  seen = seen_by(ann, id)
  match how {
    :correct => correct(ann, id, 0, Step { out: 900, back: -900 })
    :upset => correct(ann, id, 0, Step { out: 900, back: -100 })
    :insert => ann.send(Server.corrections.change_step(seen, 0, :insert_before(Step { out: 7 })))
    :extend => ann.send(Server.fieldwork.walk_on(seen))
    :redate => _ = ann.send(redating(ann, id))
    :answer_a_query => signed_in("admin").send(Server.review.send_back(seen, "Is this right?"))
  }

  wait(2s)
  if how is :extend {
    enter(ann, id, [0])
    ann.send(Server.fieldwork.turn_back(seen_by(ann, id)))
  }

  while not shown_to(ann, id).wanted.is_empty() { enter(ann, id, [0]) }
  ann.send(Server.fieldwork.hand_in(seen_by(ann, id)))
  wait(2s)
}

test "however a survey changes on a scientist's screen, they're told once before they decide"
    with test_tabs {
  set_time_limit(3m)
  play(() => {
    (ann, (sue, _)) = (joined("ann"), invited("sue", :scientist))
    id = handed_in(ann, new_line(), [100])
    office = sue.open_tab("/surveys/{id}")
    rework(ann, id, Rework.all[each(0..Rework.all.size)])

    is_accepting = each(true, false)
    if not is_accepting {
      office.click("Send back")
      office.type("What needs another look?", "It's steep.")
    }

    for is_warned in [false, true] {
      expect shown_to(ann, id).progress is :handed_in
      expect office.has_text(css("body"), "has changed since") == is_warned
      if is_accepting { office.click("Accept") }
      office.click(if is_accepting { "Accept it" } else { "Send it back" })
      wait(1s)
    }

    expect shown_to(ann, id).progress == if is_accepting { :accepted } else { :sent_back }
  })
}

// June's survey is accepted, and July's is the same and handed in. Returns July's id.
fn july_to_review(ann: TestClient) -> Text {
  north = new_line()
  _ = accepted(ann, north, [-100, -200, -300], on: "2026-06-10")
  handed_in(ann, north, [-100, -200, -300], on: "2026-07-10")
}

fn see_its_readings(office: BrowserTab, id: Str) {
  office.click(css(".field-pair a[href='/surveys/{id}']"))
}

test "a survey that's corrected while the scientist is on Compare isn't accepted unread"
    with test_tabs {
  play(() => {
    (ann, (sue, _)) = (joined("ann"), invited("sue", :scientist))
    id = july_to_review(ann)
    office = sue.open_tab("/surveys/{id}")
    expect office.has_text(css(".since"), "0.00 m³/m")
    office.click("Compare")
    is_corrected = each(true, false)
    if is_corrected { correct(ann, id, 0, Step { out: -500, back: 500 }) }
    wait(2s)
    if each(true, false) { office.back() } else { see_its_readings(office, id) }
    wait(2s)
    expect office.has_text(css(".since"), if is_corrected { "−2.00 m³/m" } else { "0.00 m³/m" })

    if is_corrected {
      office.click("Accept")
      office.click("Accept it")
      expect shown_to(ann, id).progress is :handed_in
      expect office.has_text(css("body"), "has changed since")
      wait(1s)
    }

    office.click("Accept")
    office.click("Accept it")
    expect shown_to(ann, id).progress is :accepted
  })
}

// What can happen during a review.
type Happening =
  | correction
  | rework
  | compare
  | back
  | see_readings
  | look_at_june
  | accept
  | send_back
  | reload
  | open_from_log

type Happenings = List<Happening> where it.size <= 10

// Presses Accept or Send back, and returns whether that was stopped.
fn is_stopped(office: BrowserTab, ann: TestClient, id: Str, is_accepting: Bool) -> Bool {
  office.click(if is_accepting { "Accept" } else { "Send back" })
  if not is_accepting { office.type("What needs another look?", "It's steep.") }
  office.click(if is_accepting { "Accept it" } else { "Send it back" })
  if shown_to(ann, id).progress is not :handed_in { return false }
  expect office.has_text(css("body"), "has changed since")
  if not is_accepting { office.click("Cancel") }
  true
}

// A decision has to be stopped just when there's a change that the scientist hasn't been told of.
// Whatever can't be done from the screen that's showing is skipped.
fn expect_told(happenings: [Happening]) {
  (ann, (sue, _)) = (joined("ann"), invited("sue", :scientist))
  id = july_to_review(ann)
  office = sue.open_tab("/surveys/{id}")
  var is_untold = false, is_comparing = false, is_reviewing = true
  for index, happening in happenings + [:see_readings, :accept, :accept] {
    match happening {
      :correction => correct(ann, id, 0, Step { out: index, back: -index })
      :rework => rework(ann, id, :insert)
      :compare if not is_comparing => office.click("Compare")
      :back if is_comparing => office.back()
      :see_readings if is_comparing => see_its_readings(office, id)
      :look_at_june if is_comparing => {
        office.click(css(".field-pair .field:first-child a"))
        office.back()
      }
      :accept | :send_back if not is_comparing => {
        expect is_stopped(office, ann, id, happening is :accept) == is_untold
        if not is_untold { return }
      }
      :reload => office.reload()
      :open_from_log => {
        office.click("Survey log")
        office.click(css("a[href='/surveys/{id}']"))
      }
      else => continue
    }

    if happening is :correction | :rework { is_untold = is_reviewing }
    if happening is :accept | :send_back | :reload | :open_from_log { is_untold = false }
    if happening is :compare { is_comparing = true }
    if happening is :back | :see_readings | :open_from_log { is_comparing = false }

    // After a reload on the comparison, a new review only begins when the survey is opened.
    is_reviewing = not is_comparing or (is_reviewing and happening is not :reload)
    wait(2s)
  }
}

test "whatever happens during a review, each change stops one decision" (happenings: Happenings)
    with test_tabs {
  set_time_limit(3m)
  play(() => expect_told(happenings))
}

test "a change before, during or after Compare stops one decision, unless the review starts afresh"
    with test_tabs {
  set_time_limit(3m)
  way_back: Happening = each(:back, :see_readings)
  happenings: List<Happening> = each(
    [:correction, :compare, way_back],
    [:compare, :rework, way_back, :send_back, :send_back],
    [:compare, :correction, way_back, :correction],
    [:compare, :correction, way_back, :compare, way_back],
    [:compare, :correction, way_back, :accept, :compare, way_back],
    [:compare, :correction, way_back, :accept, :compare, :correction, way_back],
    [:compare, :correction, :look_at_june, way_back],
    [:compare, :correction, :reload, way_back],
    [:compare, :reload, :correction, way_back],
    [:compare, :correction, way_back, :reload],
    [:compare, :correction, :open_from_log],
  )
  play(() => expect_told(happenings))
}

test "a scientist isn't told of their own change to their own survey, but is of another device's"
    with test_tabs {
  play(() => {
    (sue, _) = invited("sue", :scientist)
    id = july_to_review(sue)
    office = sue.open_tab("/surveys/{id}")
    is_changed_elsewhere = each(false, true)
    if is_changed_elsewhere { correct(sue, id, 1, Step { out: -205, back: 200 }) }
    wait(2s)
    if each(true, false) {
      office.click("Correct step 1")
      office.type("Out in millimeters", each("105", "500"))
    } else {
      office.click("Date and notes")
      office.type("Notes", "Fog")
    }

    office.click("Save")
    if office.is_visible("Please repeat · step 1") {
      save(office, "100")
      office.click("Hand it in")
    }

    if each(false, true) {
      office.click("Compare")
      office.back()
    }

    wait(2s)
    expect is_stopped(office, sue, id, true) == is_changed_elsewhere
  })
}

test "of a correction and an acceptance that race, exactly one is saved" {
  play(() => {
    simulate(only: [], () => {
      (ann, (sue, _)) = (joined("ann"), invited("sue", :scientist))
      id = handed_in(ann, new_line(), [100])
      seen = seen_by(ann, id)
      correcting = Server.corrections.change_step(seen, 0, :replace(Step { out: 900, back: -900 }))
      replies = tasks.map_index(2, i => {
        if i == 0 { sue.post_call(Server.review.accept(seen)) } else { ann.post_call(correcting) }
      })

      expect replies.count(reply => reply.status() == 200) == 1
      shown = shown_to(ann, id)
      expect (shown.progress, shown.steps[0].out) is (:accepted, 100) | (:handed_in, 900)
    })
  })
}

test "a correction that's typed as the survey is accepted is refused, with the reason"
    with test_tabs {
  play(() => {
    (ann, (sue, _)) = (joined("ann"), invited("sue", :scientist))
    id = handed_in(ann, new_line(), [100])
    tab = ann.open_tab("/surveys/{id}")
    tab.click("Correct step 1")
    tab.type("Out in millimeters", "105")
    tab.set_network(:late_request(2s))
    tab.click("Save")
    sue.send(Server.review.accept(seen_by(sue, id)))
    wait(5s)
    expect tab.has_text(
      css("body"),
      "This survey has been accepted, so it can't be changed any more.",
    )
    expect shown_to(ann, id).steps[0].out == 100
  })
}
