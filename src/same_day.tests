// The notice that a line already has surveys for a date.
import server/scenarios { TestClient }
import ./account { joined, signed_in }
import ./main { play }
import ./shore { accept, accepted, handed_in, new_line, set_aside, walked_out }
import ./survey { day }

with scenarios

const july = "2026-07-10"

fn Others.ids(self) -> (List<Text>, Int) { (@named.map(entry => entry.id), @more) }

fn told_to(person: TestClient, line_id: Str) -> (List<Text>, Int) {
  person.send(Server.same_day.for_date(line_id, day(july), none)).ids()
}

test "another volunteer's survey is neither named nor counted until it's accepted" {
  play(() => {
    (admin, ann, bo, north) = (signed_in("admin"), joined("ann"), joined("bo"), new_line())
    first = handed_in(ann, north, [-90], on: july)
    expect told_to(bo, north) == ([], 0)
    expect bo.send(Server.same_day.for_survey(first)) fails e and e.kind is :not_found

    bos = List.filled_by(5, _ => walked_out(bo, north, [], on: july))
    last = walked_out(ann, north, [-90], on: july)
    expect told_to(bo, north) == (bos, 0)
    expect bo.send(Server.same_day.for_survey(bos[0])).ids() == (bos[1..], 0)
    expect told_to(ann, north) == ([first, last], 0)
    expect told_to(admin, north) == ([first] + bos[..4], 2)

    accept(first)
    expect told_to(bo, north) == ([first] + bos[..4], 1)
  })
}

test "a survey that's set aside, or of another line or date, takes no place and isn't counted" {
  play(() => {
    (admin, ann, north) = (signed_in("admin"), joined("ann"), new_line())
    ids = List.filled_by(7, _ => accepted(ann, north, [-90], on: july))
    _ = walked_out(ann, new_line("South"), [], on: july)
    _ = walked_out(ann, north, [], on: "2026-07-11")
    set_aside(admin, ids[0])
    expect told_to(ann, north) == (ids[1..6], 1)
    expect ann.send(Server.same_day.for_survey(ids[0])).ids() == ([], 0)

    set_aside(admin, ids[6])
    expect told_to(ann, north) == (ids[1..6], 0)
    expect ann.send(Server.same_day.for_date(north, day(july), ids[1])).ids() == (ids[2..6], 0)
    expect told_to(ann, "a line that has been deleted") == ([], 0)
  })
}
