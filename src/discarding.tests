// A scientist clears away a disabled account's surveys.
import calls { Seen }
import tasks
import test_tabs { css }
import server/scenarios { TestClient, anonymous, kill, start, wait }
import ./account { joined, signed_in }
import ./lines
import ./log
import ./main { play }
import ./people { DisabledAccount, invited }
import ./review
import ./roles { Role }
import ./shore { accepted, handed_in, new_line, seen_by, shown_to, walked_out }

with scenarios

// Sue is a scientist. Bo has three surveys that aren't accepted, and one of those is all that Pier
// has.
data Backlog {
  sue: TestClient,
  ann: TestClient,
  bos_id: Text,
  pier: Text,
  bos_waiting: Text,
  bos_accepted: Text,
  anns: Text,
}

fn backlog() -> Backlog {
  ((sue, _), (bo, bos_id), ann) = (invited("sue", :scientist), invited("bo"), joined("ann"))
  (north, pier) = (new_line(), new_line("Pier"))
  _ = walked_out(bo, pier, [])
  sue.send(Server.review.send_back(seen_by(sue, handed_in(bo, north, [-10])), "Check this."))
  (bos_waiting, bos_accepted) = (handed_in(bo, north, [-20]), accepted(bo, north, [-30]))
  anns = handed_in(ann, north, [-40])
  Backlog { sue, ann, bos_id, pier, bos_waiting, bos_accepted, anns }
}

// The ids of all the surveys, with the newest first.
fn logged(scientist: TestClient) -> List<Text> {
  scientist.send(Server.log.all()).map(entry => entry.id)
}

fn as_seen(id: Str, times_enabled: Int = 0) -> Seen<DisabledAccount> {
  Seen.of(DisabledAccount { id, times_enabled })
}

test "discarding takes just that account's surveys that aren't accepted, which frees their line" {
  play(() => {
    Backlog { sue, bos_id, pier, bos_accepted, anns, .. } = backlog()
    (cy, cys_id) = invited("cy")
    cys = walked_out(cy, new_line("South"), [-50])
    kept = [cys, anns, bos_accepted].map(id => shown_to(sue, id))
    for id in [bos_id, cys_id] { sue.send(Server.people.set_disabled(id, true)) }
    expect logged(sue).size == 6

    sue.send(Server.people.discard_surveys(as_seen(bos_id)))
    expect logged(sue).map(id => shown_to(sue, id)) == kept
    sue.send(Server.lines.delete(Seen.of(sue.send(Server.lines.one(pier)))))
  })
}

test "nobody can discard an enabled account's surveys, and a volunteer can't discard anyone's" {
  play(() => {
    Backlog { sue, ann, bos_id, .. } = backlog()
    discarding = Server.people.discard_surveys(as_seen(bos_id))
    for staff in [sue, signed_in("admin")] {
      expect staff.send(discarding) fails e and e.message.starts_with("This account is enabled")
    }

    sue.send(Server.people.set_disabled(bos_id, true))
    expect ann.send(discarding) fails e and e.kind is :forbidden
    expect anonymous().send(discarding) fails e and e.kind is :signed_out
    expect sue.send(Server.people.discard_surveys(as_seen("nobody"))) fails e
      and e.kind is :not_found
    expect logged(sue).size == 5
  })
}

test "just those who may enable an account are offered its surveys, and may discard them" {
  set_time_limit(2m)
  play(() => {
    (role, their_role) = (each(Role.scientist, Role.admin), Role.all[each(0..Role.all.size)])
    ((sue, _), (bo, bos_id)) = (invited("sue", role), invited("bo", their_role))
    _ = walked_out(bo, new_line(), [])
    signed_in("admin").send(Server.people.set_disabled(bos_id, true))

    is_allowed = role is :admin or their_role is :volunteer
    expect sue.send(Server.people.list()).sum(it => it.discardable_count) == Int(is_allowed)
    status = if is_allowed { 200 } else { 403 }
    expect sue.post_call(Server.people.discard_surveys(as_seen(bos_id))).status() == status
    expect logged(sue).is_empty() == is_allowed
    expect sue.post_call(Server.people.set_disabled(bos_id, false)).status() == status
  })
}

test "one call discards 200 surveys for good, and their volunteer can start again once enabled" {
  set_time_limit(2m)
  play(() => {
    (admin, (bo, bos_id), north) = (signed_in("admin"), invited("bo"), new_line())
    for _ in 0..200 { _ = walked_out(bo, north, []) }
    admin.send(Server.people.set_disabled(bos_id, true))
    admin.send(Server.people.discard_surveys(as_seen(bos_id)))
    kill()
    start([])
    expect logged(admin).is_empty()

    admin.send(Server.people.set_disabled(bos_id, false))
    started = walked_out(signed_in("bo"), north, [])
    expect logged(admin) == [started]
  })
}

test "when discarding races with accepting or enabling, all is as if one of them came first" {
  set_time_limit(2m)
  is_accepting = each(true, false)
  play(() => {
    Backlog { sue, bos_id, bos_waiting, bos_accepted, anns, .. } = backlog()
    (admin, all) = (signed_in("admin"), logged(sue))
    sue.send(Server.people.set_disabled(bos_id, true))
    rival = if is_accepting {
      Server.review.accept(seen_by(admin, bos_waiting))
    } else {
      Server.people.set_disabled(bos_id, false)
    }

    discarding = Server.people.discard_surveys(as_seen(bos_id))
    replies = simulate(only: [], () => {
      tasks.map_index(2, i => if i == 0 {
        sue.post_call(discarding)
      } else {
        admin.post_call(rival)
      })
    })

    expect logged(sue) == match (is_accepting, replies[0].status(), replies[1].status()) {
      (true, 200, 200) => [anns, bos_accepted, bos_waiting]
      (true, 200, 404) | (false, 200, 200) => [anns, bos_accepted]
      (false, 400, 200) => all
      else => panic("neither order gives those replies")
    }
  })
}

const offer = "Discard surveys by bo@example.com"

test "People offers it while a disabled account has such surveys, and asks first" with test_tabs {
  play(() => {
    Backlog { sue, bos_accepted, anns, .. } = backlog()
    office = sue.open_tab("/people")
    expect not office.is_visible("Discard surveys")
    office.click("Disable bo@example.com")
    office.click(offer)
    expect office.has_text(css("dialog"), "Discard 3 surveys by bo?")
    expect office.is_visible(
      "This deletes every survey by bo@example.com that isn't accepted. It can't be undone."
    )

    office.click("Cancel")
    expect logged(sue).size == 5
    office.click(offer)
    office.click("Discard 3 surveys")
    expect logged(sue) == [anns, bos_accepted]
    expect office.is_visible("Enable bo@example.com") and not office.is_visible("Discard surveys")
  })
}

test "a survey that's accepted while the question is open stays, and the rest go" with test_tabs {
  play(() => {
    (Backlog { sue, bos_id, bos_waiting, bos_accepted, anns, .. }, (tom, _)) =
      (backlog(), invited("tom", :scientist))
    sue.send(Server.people.set_disabled(bos_id, true))
    office = sue.open_tab("/people")
    office.click(offer)
    tom.send(Server.review.accept(seen_by(tom, bos_waiting)))
    wait(each(0s, 5s))
    office.click("Discard 3 surveys")
    expect logged(sue) == [anns, bos_accepted, bos_waiting]
  })
}

test "agreeing is refused if the account was enabled meanwhile, even if it's disabled again"
    with test_tabs {
  play(() => {
    Backlog { sue, bos_id, .. } = backlog()
    admin = signed_in("admin")
    admin.send(Server.people.set_disabled(bos_id, true))
    office = sue.open_tab("/people")
    office.click(offer)

    (pause, is_disabled_again) = (each(0s, 5s), each(false, true))
    admin.send(Server.people.set_disabled(bos_id, false))
    wait(pause)
    if is_disabled_again { admin.send(Server.people.set_disabled(bos_id, true)) }
    wait(pause)
    office.click("Discard 3 surveys")
    reason = if is_disabled_again { "has been enabled since you were asked" } else { "is enabled" }
    expect office.has_text(css("dialog"), "This account {reason}") and logged(sue).size == 5

    office.click("Cancel")
    if not is_disabled_again { admin.send(Server.people.set_disabled(bos_id, true)) }
    wait(5s)
    office.click(offer)
    office.click("Discard 3 surveys")
    expect logged(sue).size == 2
  })
}
