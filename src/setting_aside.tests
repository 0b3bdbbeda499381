// A scientist sets a bad survey aside, and brings it back.
import calls { Seen }
import tasks
import server/scenarios { kill, start }
import ./account { joined, signed_in }
import ./corrections { every_correction, redating }
import ./log
import ./main { play }
import ./people { DisabledAccount, invited }
import ./review
import ./shore { accepted, bring_back, handed_in, new_line, seen_by, set_aside, shown_to }
import ./surveys { FullSurvey }

with scenarios

test "a survey that's set aside says why to everyone, and comes back just as it was" {
  play(() => {
    ((sue, _), ann, bo) = (invited("sue", :scientist), joined("ann"), joined("bo"))
    id = accepted(ann, new_line(), [-100, -150])
    before = shown_to(bo, id)
    set_aside(sue, id, "The poles were different lengths")
    kill()
    start([])

    aside = shown_to(bo, id)
    expect aside.aside?.scientist == "sue"
    expect aside.aside?.message == "The poles were different lengths"
    expect aside
      == FullSurvey { ..before, version: aside.version, progress: :set_aside, aside: aside.aside }
    expect bo.send(Server.log.all()).map(entry => entry.progress) == [:set_aside]

    bring_back(signed_in("admin"), id)
    back = shown_to(bo, id)
    expect back == FullSurvey { ..before, version: back.version }
  })
}

test "a volunteer can't set a survey aside or bring one back, even their own" {
  play(() => {
    (admin, ann, bo, north) = (signed_in("admin"), joined("ann"), joined("bo"), new_line())
    (counting, aside) = (accepted(ann, north, [-100]), accepted(ann, north, [-150]))
    set_aside(admin, aside)
    before = admin.send(Server.surveys.accepted_on(north))
    for volunteer in [ann, bo] {
      expect set_aside(volunteer, counting) fails e and e.kind is :forbidden
      expect bring_back(volunteer, aside) fails e and e.kind is :forbidden
    }

    expect admin.send(Server.surveys.accepted_on(north)) == before
  })
}

test "only an accepted survey is set aside, and only once" {
  play(() => {
    (admin, (sue, _), ann) = (signed_in("admin"), invited("sue", :scientist), joined("ann"))
    north = new_line()
    (id, waiting) = (accepted(ann, north, [-100]), handed_in(ann, north, [-150]))
    expect set_aside(sue, waiting) fails e
      and e.message == "Only an accepted survey can be set aside."
    expect shown_to(sue, waiting).progress is :handed_in
    expect bring_back(sue, id) fails e and e.message == "This survey isn't set aside."

    earlier = seen_by(admin, id)
    set_aside(sue, id, "Bent poles")
    before = shown_to(sue, id)
    for seen in [earlier, seen_by(admin, id)] {
      expect admin.send(Server.review.set_aside(seen, "Fog")) fails e
        and e.message == "This survey has already been set aside."
    }

    expect shown_to(sue, id) == before
  })
}

test "a late request to bring a survey back doesn't undo a newer reason for setting it aside" {
  play(() => {
    (admin, (sue, _)) = (signed_in("admin"), invited("sue", :scientist))
    id = accepted(joined("ann"), new_line(), [-100])
    set_aside(sue, id, "Bent poles")
    late = Server.review.bring_back(seen_by(admin, id))
    bring_back(sue, id)
    set_aside(sue, id, "The wrong marker")
    expect admin.send(late) fails e and e.message.contains("has changed since you saw it")
    expect shown_to(sue, id).aside?.message == "The wrong marker"
  })
}

test "of two scientists who set a survey aside at once, just one is saved" {
  play(() => {
    (admin, (sue, _)) = (signed_in("admin"), invited("sue", :scientist))
    id = accepted(joined("ann"), new_line(), [-100])
    seen = seen_by(sue, id)
    replies = simulate(only: [], () => {
      tasks.map_index(2, i => if i == 0 {
        sue.post_call(Server.review.set_aside(seen, "Bent poles"))
      } else {
        admin.post_call(Server.review.set_aside(seen, "Fog"))
      })
    })

    aside = shown_to(sue, id).aside else panic("one of them was saved")
    expect (replies[0].status(), replies[1].status(), aside.scientist, aside.message) is (
      200,
      403,
      "sue",
      "Bent poles",
    ) | (403, 200, "Admin", "Fog")
  })
}

test "a survey that's set aside can't be corrected, sent back or discarded by anyone" {
  play(() => {
    ((sue, _), (bo, bos_id)) = (invited("sue", :scientist), invited("bo"))
    north = new_line()
    (id, _) = (accepted(bo, north, [-100]), handed_in(bo, north, [-150]))
    set_aside(sue, id)
    before = shown_to(sue, id)
    for call in every_correction(bo, id) { expect bo.send(call) fails e and e.kind is :forbidden }
    expect bo.send(redating(bo, id)) fails e and e.kind is :forbidden
    expect sue.send(Server.review.send_back(seen_by(sue, id), "Hm.")) fails e
      and e.message == "This survey has already been accepted."

    sue.send(Server.people.set_disabled(bos_id, true))
    sue.send(Server.people.discard_surveys(Seen.of(DisabledAccount {
      id: bos_id,
      times_enabled: 0,
    })))

    expect sue.send(Server.log.all()).map(entry => entry.id) == [id]
    expect shown_to(sue, id) == before
  })
}
