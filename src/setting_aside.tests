// A scientist sets a bad survey aside, and brings it back.
import calls { Seen }
import tasks
import test_tabs { css }
import server/scenarios { TestClient, becomes_true, kill, start, wait }
import ./account { joined, signed_in }
import ./cards { Card }
import ./history { History }
import ./log
import ./main { play }
import ./north { five_surveys, North }
import ./people { DisabledAccount, invited }
import ./review
import ./sand_change { Change }
import ./screens { downloaded_rows, figures, table_rows }
import ./shore {
  accepted, bring_back, day, every_correction, handed_in, new_line, redating, seen_by, set_aside,
  shown_to,
}
import ./surveys { FullSurvey }

with scenarios

test "a survey that's set aside says why to everyone, and comes back just as it was" {
  play(() => {
    ((sue, _), ann, bo) = (invited("sue", :scientist), joined("ann"), joined("bo"))
    id = accepted(ann, new_line(), [-100, -150])
    before = shown_to(bo, id)
    set_aside(sue, id, "The poles were different lengths")
    kill()
    start([])

    aside = shown_to(bo, id)
    expect aside.aside?.scientist == "sue"
    expect aside.aside?.reason == "The poles were different lengths"
    expect bo.post_call(Server.surveys.one(id)).contains(`"message":"The poles were different`)
    expect aside
      == FullSurvey { ..before, version: aside.version, progress: :set_aside, aside: aside.aside }
    expect bo.send(Server.log.all()).map(entry => entry.progress) == [:set_aside]

    bring_back(signed_in("admin"), id)
    back = shown_to(bo, id)
    expect back == FullSurvey { ..before, version: back.version }
  })
}

test "a volunteer can't set a survey aside or bring one back, even their own" {
  play(() => {
    (admin, ann, bo, north) = (signed_in("admin"), joined("ann"), joined("bo"), new_line())
    (counting, aside) = (accepted(ann, north, [-100]), accepted(ann, north, [-150]))
    set_aside(admin, aside)
    before = admin.send(Server.surveys.accepted_on(north))
    for volunteer in [ann, bo] {
      expect set_aside(volunteer, counting) fails e and e.kind is :forbidden
      expect bring_back(volunteer, aside) fails e and e.kind is :forbidden
    }

    expect admin.send(Server.surveys.accepted_on(north)) == before
  })
}

test "only an accepted survey is set aside, and only once" {
  play(() => {
    (admin, (sue, _), ann) = (signed_in("admin"), invited("sue", :scientist), joined("ann"))
    north = new_line()
    (id, waiting) = (accepted(ann, north, [-100]), handed_in(ann, north, [-150]))
    expect set_aside(sue, waiting) fails e
      and e.message == "Only an accepted survey can be set aside."
    expect shown_to(sue, waiting).progress is :handed_in
    expect bring_back(sue, id) fails e and e.message == "This survey isn't set aside."

    earlier = seen_by(admin, id)
    set_aside(sue, id, "Bent poles")
    before = shown_to(sue, id)
    for seen in [earlier, seen_by(admin, id)] {
      expect admin.send(Server.review.set_aside(seen, "Fog")) fails e
        and e.message == "This survey has already been set aside."
    }

    expect shown_to(sue, id) == before
  })
}

test "a late request to bring a survey back doesn't undo a newer reason for setting it aside" {
  play(() => {
    (admin, (sue, _)) = (signed_in("admin"), invited("sue", :scientist))
    id = accepted(joined("ann"), new_line(), [-100])
    set_aside(sue, id, "Bent poles")
    late = Server.review.bring_back(seen_by(admin, id))
    bring_back(sue, id)
    set_aside(sue, id, "The wrong marker")
    expect admin.send(late) fails e and e.message.contains("has changed since you saw it")
    expect shown_to(sue, id).aside?.reason == "The wrong marker"
  })
}

test "of two scientists who set a survey aside at once, just one is saved" {
  play(() => {
    (admin, (sue, _)) = (signed_in("admin"), invited("sue", :scientist))
    id = accepted(joined("ann"), new_line(), [-100])
    seen = seen_by(sue, id)
    replies = simulate(only: [], () => {
      tasks.map_index(2, i => if i == 0 {
        sue.post_call(Server.review.set_aside(seen, "Bent poles"))
      } else {
        admin.post_call(Server.review.set_aside(seen, "Fog"))
      })
    })

    aside = shown_to(sue, id).aside else panic("one of them was saved")
    expect (replies[0].status(), replies[1].status(), aside.scientist, aside.reason) is (
      200,
      403,
      "sue",
      "Bent poles",
    ) | (403, 200, "Admin", "Fog")
  })
}

test "a survey that's set aside can't be corrected, sent back or discarded by anyone" {
  play(() => {
    ((sue, _), (bo, bos_id)) = (invited("sue", :scientist), invited("bo"))
    north = new_line()
    (id, _) = (accepted(bo, north, [-100]), handed_in(bo, north, [-150]))
    set_aside(sue, id)
    before = shown_to(sue, id)
    for call in every_correction(bo, id) { expect bo.send(call) fails e and e.kind is :forbidden }
    expect bo.send(redating(bo, id)) fails e and e.kind is :forbidden
    expect sue.send(Server.review.send_back(seen_by(sue, id), "Hm.")) fails e
      and e.message == "This survey has already been accepted."

    sue.send(Server.people.set_disabled(bos_id, true))
    sue.send(Server.people.discard_surveys(Seen.of(DisabledAccount {
      id: bos_id,
      times_enabled: 0,
    })))

    expect sue.send(Server.log.all()).map(entry => entry.id) == [id]
    expect shown_to(sue, id) == before
  })
}

fn past_and_card(person: TestClient, line_id: Str) -> (History, Card) {
  (person.send(Server.history.of_line(line_id)), person.send(Server.history.overview())[0])
}

test "a survey that's set aside is nobody's last accepted, but has a change of its own" {
  play(() => {
    North { ann, id, aug, sep, oct, .. } = five_surveys()
    expect shown_to(ann, oct).change?.amount == 1_850_000
    set_aside(signed_in("admin"), sep)

    since_august = Change {
      earlier_id: aug,
      earlier_day: day("2026-08-10"),
      amount: -50_000,
      length: 12_000,
    }

    (past, card) = past_and_card(ann, id)
    expect shown_to(ann, oct).change == since_august and past.visits[0].change == since_august
    expect ann.send(Server.surveys.accepted_on(id))[4].change == since_august
    expect card.change == since_august and card.survey_count == 4
    expect past.recent.map(side => side.entry.day.month) == [10, 8, 7, 6]

    own = Change { ..since_august, amount: -1_900_000 }
    expect shown_to(ann, sep).change == own and past.visits[1].change == own
  })
}

test "setting the short survey aside lengthens the trend, and bringing all back restores it" {
  play(() => {
    North { ann, id, jun, jul, aug, sep, oct } = five_surveys()
    (admin, (sue, _)) = (signed_in("admin"), invited("sue", :scientist))
    before = past_and_card(ann, id)
    for bad in [sep, jul] { set_aside(admin, bad) }
    trend = ann.send(Server.history.of_line(id)).trend
    expect trend?.length == 12_000 and trend?.points.map(it => it.amount) == [0, 100_000, 50_000]

    for bad in [jun, aug] { set_aside(admin, bad) }
    expect ann.send(Server.history.of_line(id)).trend is none
    expect shown_to(ann, oct).change is none

    for good in [jun, jul, aug, sep] { bring_back(sue, good) }
    expect past_and_card(ann, id) == before
  })
}

test "wherever it falls, a survey that's set aside leaves the line as it was before it was made" {
  set_time_limit(2m)
  on = each("2026-01-01", "2026-08-10", "2026-12-01")
  play(() => {
    North { ann, id, .. } = five_surveys()
    before = past_and_card(ann, id)
    bad = accepted(ann, id, [900], on)
    set_aside(signed_in("admin"), bad)
    (past, card) = past_and_card(ann, id)
    expect (History { ..past, visits: past.visits.filter(it => it.entry.id != bad) }, card)
      == before
  })
}

test "a scientist sets a survey aside from its screen, and every screen follows" with test_tabs {
  play(() => {
    North { ann, id, sep, .. } = five_surveys()
    office = invited("sue", :scientist).0.open_tab("/surveys/{sep}", browser: "sue")
    office.click("Set aside")
    office.type("Reason", "The poles were different lengths")
    office.click("Set it aside")
    expect office.count(css("dialog")) == 0 and office.is_visible("Bring back")
    if each(false, true) {
      kill()
      start([])
    }

    tab = ann.open_tab("/surveys/{sep}")
    expect tab.texts(css("main header .badge, .decision, .aside, .since p")) == [
      "Set aside",
      "Accepted by Admin on Mar 1, 2027.",
      "sue set this aside on Mar 1, 2027: “The poles were different lengths”",
      "−1.90 m³/m since Aug 10, 2026, over the 12 m that both covered",
    ]
    expect not tab.is_visible("Bring back")
    tab.click("Download CSV")
    expect downloaded_rows(tab)[1] == "Tern Bay,North,2026-09-10,ann,Set aside,0,,,,0"

    tab.visit("/surveys")
    expect table_rows(tab, ".log")[1] == "Sep 10, 2026 | Tern Bay | North | ann | 12 m | Set aside"
    tab.visit("/")
    expect tab.texts(css(".line-card p"))
      == ["4 surveys, last on Oct 10, 2026", "−0.05 m³/m since Aug 10, 2026, over 12 m"]

    tab.visit("/lines/{id}")
    expect table_rows(tab, ".visits")[..2] == [
      "Oct 10, 2026 | ann | 12 m | Accepted | −0.05 m³/m since Aug 10, 2026, over 12 m",
      "Sep 10, 2026 | ann | 12 m | Set aside | −1.90 m³/m since Aug 10, 2026, over 12 m",
    ]
    expect not tab.has_text(css(".recent"), "Sep 10")
    tab.click("Download accepted")
    expect downloaded_rows(tab).count(row => row.contains("2026-09-10,ann,Set aside,")) == 7
    tab.click("Oct 10, 2026")
    expect tab.texts(css(".since p"))
      == ["−0.05 m³/m since Aug 10, 2026, over the 12 m that both covered"]
    expect not tab.is_visible("Set aside")
  })
}

test "a survey that's set aside is compared only by choice, and with a warning" with test_tabs {
  play(() => {
    North { ann, id, sep, .. } = five_surveys()
    set_aside(signed_in("admin"), sep)
    tab = ann.open_tab("/lines/{id}")
    tab.click("Compare surveys")
    expect tab.is_visible("From Aug 10, 2026 to Oct 10, 2026") and tab.count(css(".alert")) == 0
    expect tab.texts(css("option[value='{sep}']"))[0] == "Sep 10, 2026, by ann (set aside)"

    tab.type("Compare", sep)
    expect figures(tab)[0] == "+1.85 m³/m"
    expect tab.texts(css(".alert"))
      == ["The survey of Sep 10, 2026 has been set aside, so these figures may mislead. See why."]
  })
}

test "with none that count, a line's surveys can still be downloaded and compared" with test_tabs {
  play(() => {
    (admin, ann, id) = (signed_in("admin"), joined("ann"), new_line())
    first = accepted(ann, id, [-100], on: "2026-01-01")
    for bad in [first, accepted(ann, id, [-300], on: "2026-04-01")] { set_aside(admin, bad) }
    tab = ann.open_tab("/lines/{id}")
    expect tab.count(css(".chart")) == 0
    tab.click("Download accepted")
    expect downloaded_rows(tab).size == 1 + 2 + 2

    tab.click("Compare surveys")
    expect tab.is_visible("That's the same survey twice. Choose two different ones.")
    tab.type("Compare", first)
    expect figures(tab)[0] == "−0.20 m³/m" and tab.count(css(".alert")) == 2

    for month in 2..=3 { _ = handed_in(ann, id, [-100], on: "2026-0{month}-01") }
    tab.visit("/lines/{id}")
    tab.click("Compare surveys")
    expect tab.is_visible("From Feb 1, 2026 to Mar 1, 2026")
  })
}

test "a reason has to be given, in up to 500 characters" with test_tabs {
  play(() => {
    admin = signed_in("admin")
    id = accepted(joined("ann"), new_line(), [-100])
    office = admin.open_tab("/surveys/{id}")
    office.click("Set aside")
    for reason in [" ", "é".repeat(501)] {
      office.type("Reason", reason)
      office.click("Set it aside")
      expect office.is_visible("Say why, in up to 500 characters.")

      // The page doesn't send those, but another caller could.
      body = `{"seen": {"id": "ID", "revision": 6}, "reason": "WHY"}`.replace("ID", id)
      reply = admin.post("/_calls/review/set_aside", body.replace("WHY", reason))
      expect reply.status() == 400 and reply.body.contains("Say why")
      expect shown_to(admin, id).progress is :accepted
    }

    office.type("Reason", "é".repeat(500))
    office.click("Set it aside")
    expect shown_to(admin, id).aside?.reason == "é".repeat(500)
  })
}

test "a second scientist is told that it's already set aside, and can bring it back"
    with test_tabs {
  play(() => {
    (sue, _) = invited("sue", :scientist)
    id = accepted(joined("ann"), new_line(), [-100])
    office = signed_in("admin").open_tab("/surveys/{id}")
    office.click("Set aside")
    office.type("Reason", "Fog")
    set_aside(sue, id, "Bent poles")
    wait(2s)
    office.click("Set it aside")
    expect office.has_text(css("dialog"), "changed")
    office.click("Set it aside")
    expect office.has_text(css("dialog"), "This survey has already been set aside.")
    office.click("Cancel")
    expect office.has_text(css(".aside"), "“Bent poles”")

    office.click("Bring back")
    office.click("Bring it back")
    expect becomes_true(2s, () => office.texts(css("main header .badge")) == ["Accepted"])
    expect office.count(css(".aside")) == 0
  })
}
