import test_tabs { BrowserTab, css }
import server/scenarios { TestClient }
import ../share/profile { Step }
import ./account { joined, signed_in }
import ./main { play }
import ./north { five_surveys, North }
import ./screens { drawn, figures, point_across, table_rows }
import ./shore { accepted, correct, handed_in, new_line, new_zone, walked_out }

with scenarios, test_tabs

// The heights are 0, −100, −300 and −600 mm in January. In February they're 0, −400, −200, −500
// and −1,000. February's is saved first, so that only their dates put them in order.
fn january_and_february(ann: TestClient, north: Str) -> (Text, Text) {
  february = accepted(ann, north, [-400, 200, -300, -500], on: "2027-02-10")
  (accepted(ann, north, [-100, -200, -300], on: "2027-01-05"), february)
}

fn comparing(person: TestClient, first: Str, second: Str) -> BrowserTab {
  person.open_tab("/compare?first={first}&second={second}")
}

test "a comparison runs forward in time, over the ground that both covered" {
  play(() => {
    (january, february) = january_and_february(joined("ann"), new_line(spacing: 4))
    (first, second) = each((copy january, copy february), (copy february, copy january))
    tab = comparing(signed_in("admin"), first, second)
    expect tab.is_visible("From Jan 5, 2027 to Feb 10, 2027") and tab.count(css(".alert")) == 0

    // They cross at 7 m. The loss is ½ × 7 × 0.3, and the gain is ½ × 1 × 0.1 + 4 × 0.1.
    expect figures(tab) == [
      "−0.60 m³/m",
      "cubic meters per meter of shore",
      "0.45 m³/m",
      "1.05 m³/m",
      "12 m",
      "4 m more isn't compared",
    ]
    expect table_rows(tab, ".stretches")
      == ["0.0 m | 7.0 m | −1.05 m³/m | ", "7.0 m | 12.0 m | +0.45 m³/m | "]
    expect tab.attribute(css(".bar.loss"), "style")?.contains("width: 70%") == true
  })
}

test "the chart colors just the sand between the profiles, and shades the rest" {
  play(() => {
    (january, february) = january_and_february(joined("ann"), new_line(spacing: 4))
    tab = comparing(signed_in("admin"), january, february)
    (chart, floor) = (".chart > .plot", "75.00,60.00 50.00,30.00 43.75,25.00 25.00,40.00 0.00,0.00")
    expect drawn(tab, "polyline.earlier") == "0.00,0.00 25.00,10.00 50.00,30.00 75.00,60.00"
    expect drawn(tab, "polyline.later")
      == "0.00,0.00 25.00,40.00 50.00,20.00 75.00,50.00 100.00,100.00"
    expect drawn(tab, "{chart} .gain") == "0.00,0.00 25.00,40.00 50.00,20.00 75.00,50.00 {floor}"
    expect drawn(tab, "{chart} .loss") == "0.00,0.00 25.00,10.00 50.00,30.00 75.00,60.00 {floor}"
    expect tab.attribute(css("{chart} .unshared"), "style")?.contains("left: 75") == true

    // The changes are 0, −300, 100 and 100 mm, on an axis from 100 down to −300.
    expect drawn(tab, "polyline.difference") == "0.00,25.00 25.00,100.00 50.00,0.00 75.00,0.00"
    point_across(tab, chart, 0.52)
    expect tab.texts(css(".readout > *"))
      == ["8 m out", "Jan 5, 2027: −300 mm", "Feb 10, 2027: −200 mm", "Change: +100 mm"]
  })
}

test "a scientist can choose any two, and is told when one isn't accepted" {
  play(() => {
    (ann, north) = (joined("ann"), new_line(spacing: 4))
    (january, february) = january_and_february(ann, north)
    (march, empty) = (handed_in(ann, north, [100]), walked_out(ann, north, [], on: "2027-02-28"))
    tab = comparing(signed_in("admin"), january, february)
    tab.type("With", march)
    expect figures(tab)[0] == "+0.40 m³/m" and tab.has_text(css(".alert"), "This is provisional")
    tab.type("With", january)
    expect tab.is_visible("That's the same survey twice. Choose two different ones.")
    tab.type("With", empty)
    expect tab.is_visible("One of these has no readings yet, so there's no ground to compare.")
  })
}

test "surveys of different lines, or that the user can't see, aren't compared" {
  play(() => {
    (ann, bo, north) = (joined("ann"), joined("bo"), new_line())
    (january, february) = january_and_february(ann, north)
    (elsewhere, waiting) = (accepted(ann, new_line("Pier"), [-1]), handed_in(ann, north, [-1]))
    expect bo.send(Server.comparing.pair(january, elsewhere)) fails e
      and e.message.contains("different lines")
    expect bo.send(Server.comparing.pair(january, waiting)) fails e and e.kind is :not_found
    expect bo.send(Server.comparing.pair(january, february)).choices.map(it => it.id)
      == [february, january]
  })
}

test "of two surveys on one day, the one that was started first is the earlier" {
  play(() => {
    (ann, north) = (joined("ann"), new_line())
    (morning, evening) = (handed_in(ann, north, [-10]), handed_in(ann, north, [-30]))
    expect ann.send(Server.comparing.pair(evening, morning)).comparison.changes == [0, -20]
  })
}

test "the sand and the heights beside it both go by each survey's repeats" {
  play(() => {
    (ann, north) = (joined("ann"), new_line(spacing: 4))
    january = handed_in(ann, north, [-100, -100], on: "2027-01-05")
    february = handed_in(ann, north, [-100, -100], on: "2027-02-10")
    correct(ann, january, 0, Step { out: -900, back: 200, repeat: -200 })
    correct(ann, february, 1, Step { out: 700, back: 400, repeat: -400 })

    shown = ann.send(Server.comparing.pair(january, february))
    expect shown.earlier.heights == [0, -200, -300] and shown.later.heights == [0, -100, -500]
    expect shown.comparison.changes == [0, 100, -200]

    // The first step gained ½ × 4 × 0.1, and the second 4 × the mean of 0.1 and −0.2.
    expect figures(comparing(ann, january, february))[..4]
      == ["0.00 m³/m", "cubic meters per meter of shore", "0.27 m³/m", "0.27 m³/m"]
  })
}

test "it's said when the earlier survey is the longer one, or the one that isn't accepted" {
  play(() => {
    (ann, north) = (joined("ann"), new_line(spacing: 4))
    january = handed_in(ann, north, [-100, -100, -100], on: "2027-01-05")
    tab = comparing(ann, january, accepted(ann, north, [-200], on: "2027-02-10"))
    expect figures(tab)[0] == "−0.20 m³/m"
      and figures(tab)[4..] == ["4 m", "8 m more isn't compared"]
    expect tab.has_text(css(".alert"), "This is provisional")
  })
}

test "two surveys that are the same as far as both go show no change" {
  play(() => {
    (ann, north) = (joined("ann"), new_line())
    june = accepted(ann, north, [-100, -200], on: "2026-06-10")
    tab = comparing(ann, june, accepted(ann, north, [-100, -200, -300], on: "2026-07-10"))
    expect figures(tab) == [
      "0.00 m³/m",
      "cubic meters per meter of shore",
      "0.00 m³/m",
      "0.00 m³/m",
      "4 m",
      "2 m more isn't compared",
    ]
    expect tab.is_visible("Nothing changed.")
  })
}

test "a comparison gives each zone's sand, if both surveys cover the zone" {
  play(() => {
    North { ann, id, jun, jul, aug, .. } = five_surveys()
    tab = comparing(ann, aug, jun)
    expect figures(tab)[..4]
      == ["+0.10 m³/m", "cubic meters per meter of shore", "0.45 m³/m", "0.35 m³/m"]
    expect table_rows(tab, ".zones") == [
      "Dune | 0 to 4 m | 0.00 m³/m | 0.10 m³/m | −0.10 m³/m",
      "Berm | 4 to 12 m | 0.45 m³/m | 0.25 m³/m | +0.20 m³/m",
    ]

    not_covered = "Berm | 4 to 12 m |  |  | Not covered"
    expect table_rows(comparing(ann, jul, aug), ".zones")
      == ["Dune | 0 to 4 m | 0.00 m³/m | 0.05 m³/m | −0.05 m³/m", not_covered]
    five_steps = accepted(ann, id, List.filled(5, -150), on: "2026-11-10")
    expect table_rows(comparing(ann, jun, five_steps), ".zones")[1] == not_covered
  })
}

test "the zones are marked over their own ground, as far as the chart goes" {
  play(() => {
    (ann, pier) = (joined("ann"), new_line(spacing: 4))
    (january, february) = january_and_february(ann, pier)
    _ = new_zone(pier, "Berm", 4, 12)
    _ = new_zone(pier, "W".repeat(30), 12, 40)
    _ = new_zone(pier, "Bar", 16, 40)
    tab = comparing(ann, january, february)
    expect table_rows(tab, ".zones").map(row => row.ends_with("Not covered")) == [false, true, true]
    tab.resize(each(360, 1280), 800)
    expect tab.texts(css(".bands b")) == ["Berm", "W".repeat(30)]

    // The chart runs out to 16 m.
    area = tab.bounding_box(css(".chart > .plot .plot-area"))
    percents = tab.bounding_boxes(css(".band"))
      .flat_map(band => [band.x, band.x + band.width])
      .map(x => (100.0 * (x - area.x) / area.width).round())
    expect percents == [25.0, 75.0, 75.0, 100.0]
    expect tab.count(css(".chart > .plot .zone-edge")) == 3
    expect not tab.overflows_horizontally(css("html"))
  })
}
