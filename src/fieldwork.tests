import tasks
import server/scenarios { anonymous, kill, wait }
import ../share/profile { Step }
import ./account { joined, signed_in }
import ./corrections
import ./main { play }
import ./review
import ./shore { day, enter, handed_in, new_line, seen_by, shown_to, walked_out }

with scenarios

test "a survey isn't handed in until the walk back and its repeats are done" {
  play(() => {
    ann = joined("ann")
    id = walked_out(ann, new_line(), [-40, -300])
    ann.send(Server.fieldwork.turn_back(seen_by(ann, id)))
    for reading in [200, -205, 41] {
      expect ann.send(Server.fieldwork.hand_in(seen_by(ann, id))) fails e
        and e.message.starts_with("Finish the walk back")
      enter(ann, id, [reading])
    }

    ann.send(Server.fieldwork.hand_in(seen_by(ann, id)))
    shown = shown_to(ann, id)
    expect shown.progress is :handed_in
    expect shown.steps == [Step { out: -40, back: 41 }, Step { out: -300, back: 200, repeat: -205 }]
  })
}

test "a survey can be dated today anywhere on Earth, but no later" {
  play(() => {
    (ann, north) = (joined("ann"), new_line())
    on = each("2027-03-02", "9999-12-31")
    starting = Server.fieldwork.start(north, Details { day: day(on) })
    expect ann.send(starting) fails e and e.message == "That day hasn't come yet."
    wait(1h)  // It's now past midnight in Kiribati.
    expect (ann.send(starting) fails _) == (on == "9999-12-31")
  })
}

test "one volunteer can't pile up surveys that nobody else can remove" {
  set_time_limit(2m)
  play(() => {
    (ann, bo, sue, north) = (joined("ann"), joined("bo"), signed_in("admin"), new_line())
    waiting = handed_in(ann, north, [-10])
    unfinished = List.filled_by(199, _ => walked_out(ann, north, []))
    starting = Server.fieldwork.start(north, Details { day: day("2027-03-01") })
    expect ann.send(starting) fails e and e.message.starts_with("You have 200 surveys")

    // That holds up nobody else, nor her own work. Each that's accepted or discarded makes room.
    _ = bo.send(starting)
    enter(ann, unfinished[0], [-10])
    sue.send(Server.review.accept(seen_by(sue, waiting)))
    _ = ann.send(starting)
    ann.send(Server.corrections.discard(seen_by(ann, unfinished[0])))
    _ = ann.send(starting)
    expect ann.send(starting) fails e and e.kind is :invalid
  })
}

test "another volunteer can't see a survey in progress, and a scientist can only look" {
  play(() => {
    (ann, bo, sue) = (joined("ann"), joined("bo"), signed_in("admin"))
    id = walked_out(ann, new_line(), [-40])
    expect bo.send(Server.surveys.one(id)) fails e and e.kind is :not_found
    expect anonymous().send(Server.surveys.one(id)) fails e and e.kind is :signed_out
    expect not shown_to(sue, id).may_correct

    seen = seen_by(ann, id)
    call = each(
      Server.fieldwork.record(seen, Slot { leg: :out, index: 1 }, 5),
      Server.fieldwork.turn_back(seen),
      Server.fieldwork.walk_on(seen),
      Server.fieldwork.hand_in(seen),
    )
    expect bo.send(call) fails e and e.kind is :not_found
    expect sue.send(call) fails e and e.message.starts_with("Only the volunteer who walked")
  })
}

test "of three devices that enter the same step at once, only one is saved" {
  play(() => {
    simulate(only: [], () => {
      ann = joined("ann")
      id = walked_out(ann, new_line(), [-40])
      (seen, slot) = (seen_by(ann, id), Slot { leg: :out, index: 1 })
      replies = tasks.map_index(3, i => ann.post_call(Server.fieldwork.record(seen, slot, i)))
      expect replies.count(reply => reply.status() == 200) == 1
      winner = replies.find_where(reply => reply.status() == 200) else never
      expect shown_to(ann, id).steps == [Step { out: -40 }, Step { out: winner }]
    })
  })
}

test "a reading is saved once, even if the server crashes or its disk fails" {
  play(() => {
    ann = joined("ann")
    id = walked_out(ann, new_line(), [-40])
    recording = Server.fieldwork.record(seen_by(ann, id), Slot { leg: :out, index: 1 }, -75)
    same_call = ann.with_header("idempotency-key", "second-step")
    _ = simulate(() => same_call.post_call(recording))
    same_call.send(recording)
    kill()
    scenarios.start([])
    expect shown_to(ann, id).steps == [Step { out: -40 }, Step { out: -75 }]
  })
}
