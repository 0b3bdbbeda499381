// The notice that a line already has surveys for a date.
import tasks
import test_tabs { BrowserTab, css }
import server/scenarios { TestClient, becomes_true, wait }
import ./account { joined, rename_to, signed_in }
import ./fieldwork
import ./main { play }
import ./screens { reading_field }
import ./shore {
  accept, accepted, bring_back, day, enter, handed_in, new_line, set_aside, shown_to, walked_out,
}
import ./survey { Details }

with scenarios

const july_10 = "2026-07-10"

fn Others.ids(self) -> (List<Text>, Int) { (@named.map(entry => entry.id), @more) }

fn told_to(person: TestClient, line_id: Str) -> (List<Text>, Int) {
  person.send(Server.same_day.for_date(line_id, day(july_10), none)).ids()
}

test "another volunteer's survey is neither named nor counted until it's accepted" {
  play(() => {
    (admin, ann, bo, north) = (signed_in("admin"), joined("ann"), joined("bo"), new_line())
    first = handed_in(ann, north, [-90], on: july_10)
    expect told_to(bo, north) == ([], 0)
    expect bo.send(Server.same_day.for_survey(first)) fails e and e.kind is :not_found

    bos = List.filled_by(5, _ => walked_out(bo, north, [], on: july_10))
    last = walked_out(ann, north, [-90], on: july_10)
    expect told_to(bo, north) == (bos, 0)
    expect bo.send(Server.same_day.for_survey(bos[0])).ids() == (bos[1..], 0)
    expect told_to(ann, north) == ([first, last], 0)
    expect told_to(admin, north) == ([first] + bos[..4], 2)

    accept(first)
    expect told_to(bo, north) == ([first] + bos[..4], 1)
  })
}

test "a survey that's set aside, or of another line or date, takes no place and isn't counted" {
  play(() => {
    (admin, ann, north) = (signed_in("admin"), joined("ann"), new_line())
    ids = List.filled_by(7, _ => accepted(ann, north, [-90], on: july_10))
    _ = walked_out(ann, new_line("South"), [], on: july_10)
    _ = walked_out(ann, north, [], on: "2026-07-11")
    set_aside(admin, ids[0])
    expect told_to(ann, north) == (ids[1..6], 1)
    expect ann.send(Server.same_day.for_survey(ids[0])).ids() == ([], 0)

    set_aside(admin, ids[6])
    expect told_to(ann, north) == (ids[1..6], 0)
    expect ann.send(Server.same_day.for_date(north, day(july_10), ids[1])).ids() == (ids[2..6], 0)
    expect told_to(ann, "a line that has been deleted") == ([], 0)
  })
}

test "two volunteers who start for one date at once both succeed, and a scientist is told of both" {
  play(() => {
    (admin, volunteers, north) = (signed_in("admin"), [joined("ann"), joined("bo")], new_line())
    starting = Server.fieldwork.start(north, Details { day: day(july_10) })
    ids = simulate(only: [], () => tasks.map_index(2, i => volunteers[i].send(starting)))
    expect told_to(admin, north) == (ids.sorted(), 0)
    for i, volunteer in volunteers { expect told_to(volunteer, north) == ([ids[i]], 0) }
  })
}

// Ann's two accepted surveys of North, which each scene below begins with. The rest are ids.
data JuneAndJuly { ann: TestClient, bo: TestClient, north: Text, jun: Text, jul: Text }

fn june_and_july() -> JuneAndJuly {
  (ann, bo, north) = (joined("ann"), joined("bo"), new_line())
  jun = accepted(ann, north, List.filled(30, -80), on: "2026-06-10")
  jul = accepted(ann, north, List.filled(30, -90), on: july_10)
  JuneAndJuly { ann, bo, north, jun, jul }
}

const one_other = "This line has 1 other survey for this date."
const anns = "ann’s survey Accepted 60 m"

fn notice(tab: BrowserTab, within: Str = "main") -> List<Text> {
  tab.texts(css("{within} .same-day :is(p, li)"))
}

fn links_to(tab: BrowserTab, ids: [Text]) -> Bool {
  links = List.filled_by(tab.count(css(".same-day a")), i => {
    tab.attribute(css(".same-day li:nth-child({i + 1}) a"), "href")
  })

  links == ids.map(id => some("/surveys/{id}"))
}

fn card_change(person: TestClient) -> Text {
  person.open_tab("/", browser: "cards").texts(css(".line-card p"))[1]
}

fn open_start(tab: BrowserTab, line_id: Str, on: Str) {
  tab.visit("/lines/{line_id}")
  tab.click("Start a survey")
  tab.type("Date", on)
}

test "the notice in Start a survey follows the date, and its link opens the survey" with test_tabs {
  play(() => {
    JuneAndJuly { bo, north, jul, .. } = june_and_july()
    (south, tab) = (new_line("South"), bo.open_tab("/"))
    open_start(tab, south, on: july_10)
    expect tab.count(css(".same-day")) == 0

    open_start(tab, north, on: july_10)
    for other_day in ["2026-07-11", "", "2025-07-10", "1899-07-10", "2099-07-10"] {
      expect notice(tab, "dialog") == [one_other, anns]
      tab.type("Date", other_day)
      expect tab.count(css(".same-day")) == 0
      tab.type("Date", july_10)
    }

    tab.click("ann’s survey")
    expect tab.address() == "/surveys/{jul}" and tab.is_visible("Survey of Jul 10, 2026")
    expect bo.send(Server.log.all()).size == 2
  })
}

test "Start a survey has the notice for today before anything is typed" with test_tabs {
  play(() => {
    (ann, north) = (joined("ann"), new_line(spacing: 1.5))
    _ = walked_out(ann, north, [-90], on: "2027-03-01")
    tab = ann.open_tab("/lines/{north}")
    tab.click("Start a survey")
    expect notice(tab, "dialog") == [one_other, "ann’s survey Walking out 1.5 m"]
  })
}

test "a volunteer starts anyway, and is then told of their own survey until they discard it"
    with test_tabs {
  play(() => {
    JuneAndJuly { bo, north, jul, .. } = june_and_july()
    tab = bo.open_tab("/")
    open_start(tab, north, on: july_10)
    tab.click("Begin at the marker")
    own = tab.address().replace("/surveys/", "")
    enter(bo, own, [-90, -90, -90])
    expect becomes_true(2s, () => tab.is_visible("From 6 m to 8 m"))
    expect notice(tab) == [one_other, anns]

    open_start(tab, north, on: july_10)
    expect notice(tab, "dialog")
      == ["This line has 2 other surveys for this date.", anns, "bo’s survey Walking out 6 m"]
    expect links_to(tab, [jul, own])

    tab.click("bo’s survey")
    tab.click("Discard")
    tab.click("Discard it")
    open_start(tab, north, on: july_10)
    expect notice(tab, "dialog") == [one_other, anns]
  })
}

test "on a slow connection a start isn't held up by the notice, or named in it" with test_tabs {
  play(() => {
    (bo, north) = (joined("bo"), new_line())
    tab = bo.open_tab("/lines/{north}")
    tab.click("Start a survey")
    tab.set_network(:late_reply(20s), only: "same_day/for_date")
    tab.type("Date", july_10)
    tab.set_network(:late_reply(3s), only: "surveys/one")
    tab.click("Begin at the marker")
    expect bo.send(Server.log.all()).map(entry => entry.day) == [day(july_10)]
    expect tab.count(css("dialog")) == 1 and tab.count(css(".same-day")) == 0
    expect becomes_true(5s, () => tab.is_visible("From 0 m to 2 m"))
  })
}

test "Date and notes has the notice for what's typed, and the screen for what's saved"
    with test_tabs {
  play(() => {
    JuneAndJuly { bo, north, jun, .. } = june_and_july()
    own = walked_out(bo, north, [], on: "2026-07-12")
    tab = bo.open_tab("/surveys/{own}")
    tab.click("Date and notes")
    expect tab.count(css(".same-day")) == 0
    tab.type("Date", "2026-06-10")
    expect notice(tab, "dialog") == [one_other, anns] and links_to(tab, [jun])
    tab.type("Date", each("", "1899-06-10"))
    expect tab.count(css(".same-day")) == 0

    tab.type("Date", "2026-06-10")
    tab.click("Save")
    expect shown_to(bo, own).details.day == day("2026-06-10") and tab.count(css("dialog")) == 0
    expect notice(tab) == [one_other, anns] and links_to(tab, [jun])
  })
}

test "a second copy and the first each name the other, except while the copy is set aside"
    with test_tabs {
  set_time_limit(2m)
  play(() => {
    JuneAndJuly { ann, bo, north, jul, .. } = june_and_july()
    (admin, second) = (signed_in("admin"), handed_in(ann, north, List.filled(30, -90), on: july_10))
    (on_first, on_second) = (admin.open_tab("/surveys/{jul}"), admin.open_tab("/surveys/{second}"))
    expect notice(on_second) == [one_other, anns] and links_to(on_second, [jul])
    expect notice(on_first) == [one_other, "ann’s survey Awaiting review 60 m"]
    bos = bo.open_tab("/surveys/{jul}", browser: "bo")
    expect bos.count(css(".same-day")) == 0

    on_second.click("Accept")
    on_second.click("Accept it")
    expect becomes_true(2s, () => notice(on_first) == [one_other, anns])
    expect card_change(bo) == "0.00 m³/m since Jul 10, 2026, over 60 m"

    set_aside(admin, second)
    wait(2s)
    for tab in [on_first, on_second, bos] { expect tab.count(css(".same-day")) == 0 }
    expect card_change(bo) == "−9.00 m³/m since Jun 10, 2026, over 60 m"
    starting = ann.open_tab("/", browser: "ann")
    open_start(starting, north, on: july_10)
    expect notice(starting, "dialog") == [one_other, anns] and links_to(starting, [jul])

    bring_back(admin, second)
    wait(2s)
    expect links_to(on_first, [second]) and links_to(on_second, [jul])
    expect notice(bos) == [one_other, anns] and links_to(bos, [second])
    bos.click("ann’s survey")
    expect bos.address() == "/surveys/{second}"
    expect notice(bos) == [one_other, anns] and links_to(bos, [jul])
  })
}

test "of seven surveys for one date, five are named and the rest are counted" with test_tabs {
  play(() => {
    JuneAndJuly { ann, bo, .. } = june_and_july()
    south = new_line("South")
    ids = List.filled_by(7, i => handed_in(ann, south, List.filled(7 - i, -90), on: "2026-08-10"))
    for id in reverse ids { accept(id) }
    named = [14, 12, 10, 8, 6, 4].map(length => "ann’s survey Accepted {length} m")

    tab = bo.open_tab("/surveys/{ids[0]}")
    expect notice(tab)
      == ["This line has 6 other surveys for this date."] + named[1..] + ["There is 1 more."]
    expect links_to(tab, ids[1..6])

    open_start(tab, south, on: "2026-08-10")
    expect notice(tab, "dialog")
      == ["This line has 7 other surveys for this date."] + named[..5] + ["There are 2 more."]
    expect links_to(tab, ids[..5])
  })
}

test "on a phone the notice fits, leaves the reading's field where it was, and comes before Accept"
    with test_tabs {
  set_time_limit(2m)
  play(() => {
    (ann, bo, north) = (joined("ann"), joined("bo"), new_line())
    tab = bo.open_tab("/surveys/{walked_out(bo, north, [-90], on: july_10)}", browser: "bo")
    tab.resize(360, 800)
    field = tab.bounding_box(reading_field)

    rename_to(ann, "W".repeat(100))
    for _ in 0..6 { _ = accepted(ann, north, [-90], on: july_10) }
    expect becomes_true(2s, () => tab.is_visible("There is 1 more."))
    expect tab.bounding_box(reading_field) == field
    expect not tab.overflows_horizontally(css("html"))

    office = signed_in("admin").open_tab("/surveys/{handed_in(bo, north, [-90], on: july_10)}")
    office.resize(360, 800)
    expect office.bounding_box(css(".same-day")).y < office.bounding_box("Accept").y
  })
}
