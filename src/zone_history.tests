import calls { Seen }
import csv
import test_tabs { BrowserTab, css }
import server/scenarios { wait }
import ../share/profile { Step }
import ./account { joined, signed_in }
import ./history
import ./main { play }
import ./north { five_surveys, North, up_to_september, zoned_line }
import ./screens { drawn, table_rows }
import ./shore { accepted, day, new_line, new_zone, set_aside }
import ./survey { Details, Survey }
import ./zones

// Each zone's figures, in thousandths of a m³/m.
fn trends(line_id: Str) -> List<List<Int?>> {
  signed_in("admin")
    .send(Server.history.of_line(line_id)).zones
    .map(it => it.figures.map(figure => figure.amount.map(amount => amount / 1_000)))
}

test "a zone shows the loss that one short survey hides from the trend over shared ground"
    with scenarios {
  play(() => {
    (ann, id) = (joined("ann"), new_line())
    _ = accepted(ann, id, List.filled(30, -80), on: "2026-01-01")
    _ = accepted(ann, id, List.filled(3, -80), on: "2026-02-01")
    _ = accepted(ann, id, List.filled_by(30, i => if i < 3 { -80 } else { -100 }), on: "2026-03-01")
    _ = new_zone(id, "All", 0, 60)
    trend = ann.send(Server.history.of_line(id)).trend
    expect trend?.length == 6_000 and trend?.points.map(it => it.amount) == [0, 0, 0]
    expect trends(id) == [[0, none, -14_580]]
  })
}

test "a zone's trend goes by the surveys that count, from the first that covers it" with scenarios {
  play(() => {
    North { id, jun, jul, sep, .. } = five_surveys()
    admin = signed_in("admin")
    set_aside(admin, sep)
    expect trends(id) == [[0, -50, -100, 0], [0, none, 200, 50]]
    set_aside(admin, jun)
    expect trends(id) == [[0, -50, 50], [none, 0, -150]]
    set_aside(admin, jul)
    expect trends(id) == [[0, 100], [0, -150]]
  })
}

test "the table of zones is the same for a scientist and a volunteer" with scenarios, test_tabs {
  play(() => {
    (ann, id) = (joined("ann"), zoned_line())
    _ = up_to_september(ann, id)
    (person, buttons) = each((signed_in("admin"), " | "), (joined("bo"), ""), (ann, ""))
    expect table_rows(person.open_tab("/lines/{id}"), ".zones") == [
      "Dune | 0 to 4 m | Aug 10, 2026 | −0.10 m³/m since Jun 10, 2026 | −0.05 m³/m since Jul 10, 2026{buttons}",
      "Berm | 4 to 12 m | Aug 10, 2026 | +0.20 m³/m since Jun 10, 2026 | +0.20 m³/m since Jun 10, 2026{buttons}",
    ]
  })
}

test "a zone's row passes over surveys that are set aside or too short" with scenarios, test_tabs {
  play(() => {
    North { ann, id, jun, aug, sep, .. } = five_surveys()
    _ = accepted(ann, id, List.filled(5, -100), on: "2026-11-10")
    set_aside(signed_in("admin"), sep)
    tab = ann.open_tab("/lines/{id}")
    expect table_rows(tab, ".zones")[1]
      == "Berm | 4 to 12 m | Oct 10, 2026 | +0.05 m³/m since Jun 10, 2026 | −0.15 m³/m since Aug 10, 2026"

    for bad in [jun, aug] { set_aside(signed_in("admin"), bad) }
    tab.reload()
    expect table_rows(tab, ".zones")[1]
      == "Berm | 4 to 12 m | Oct 10, 2026 | Too few surveys | Too few surveys"
  })
}

// Picks the trend chart's choice at a position, and returns what's read out at each of its points,
// and then what it says.
fn trend_shown(tab: BrowserTab, position: Int) -> List<Text> {
  option = css(".trend option:nth-child({position + 1})")
  tab.type("Ground to follow", tab.attribute(option, "value") else panic("it has a value"))
  var shown = List<Text>()
  for i in 0..tab.count(css(".trend .dot")) {
    if i == 0 { tab.focus(css(".trend .plot")) }
    tab.press("right")
    shown.push(tab.texts(css(".trend .readout > *")).join(": "))
  }

  shown + tab.texts(css(".trend .empty, .trend figcaption"))
}

test "the trend chart offers each zone, beside the shared ground" with scenarios, test_tabs {
  play(() => {
    id = zoned_line()
    _ = up_to_september(joined("ann"), id)
    tab = each(signed_in("admin"), joined("bo")).open_tab("/lines/{id}")
    expect tab.texts(css(".trend option")) == ["Shared ground", "Dune, 0 to 4 m", "Berm, 4 to 12 m"]
    dune: List<Text> = [
      "Jun 10, 2026: 0.00 m³/m",
      "Jul 10, 2026: −0.05 m³/m",
      "Aug 10, 2026: −0.10 m³/m",
    ]
    expect trend_shown(tab, 0)
      == dune + ["Over the first 4 m, which every survey in this trend covered."]
    expect trend_shown(tab, 1) == dune + ["From 0 to 4 m. No survey was too short to cover it."]
    expect trend_shown(tab, 2) == [
      "Jun 10, 2026: 0.00 m³/m",
      "Aug 10, 2026: +0.20 m³/m",
      "From 4 to 12 m. 1 survey was too short to cover it.",
    ]
    expect drawn(tab, ".trend polyline") == "0.00,100.00 100.00,80.00"
  })
}

test "a zone says when it has too few surveys for a trend" with scenarios, test_tabs {
  play(() => {
    North { ann, id, jun, jul, aug, sep, oct } = five_surveys()
    admin = signed_in("admin")
    _ = new_zone(id, "All", 0, 1000)
    too_few = "Too few surveys for a trend, since fewer than two cover this zone."
    tab = ann.open_tab("/lines/{id}")
    expect trend_shown(tab, 2)
      == [too_few, "From 0 to 1000 m. 5 surveys were too short to cover it."]

    for bad in [sep, jul, jun] { set_aside(admin, bad) }
    wait(2s)
    expect trend_shown(tab, 3) == [
      "Aug 10, 2026: 0.00 m³/m",
      "Oct 10, 2026: −0.15 m³/m",
      "From 4 to 12 m. No survey was too short to cover it.",
    ]

    for bad in [aug, oct] {
      set_aside(admin, bad)
      wait(2s)
      expect trend_shown(tab, 0) == ["Too few surveys for a trend."]
      for position in 1..=3 { expect trend_shown(tab, position)[0] == too_few }
    }
  })
}

test "the chart goes back to the shared ground if its zone is removed" with scenarios, test_tabs {
  play(() => {
    North { ann, id, .. } = five_surveys()
    (admin, tab) = (signed_in("admin"), ann.open_tab("/lines/{id}"))
    berm = admin.send(Server.history.of_line(id)).zones[1].zone
    tab.type("Ground to follow", berm.id)
    admin.send(Server.zones.remove(id, Seen.of(berm)))
    wait(2s)
    expect tab.value("Ground to follow") == "" and tab.has_text(css(".trend"), "Over the first 4 m")
  })
}

fn downloaded_zones(tab: BrowserTab) -> List<Text> {
  tab.click("Download zones")
  text = (tab.downloads().last() else panic("nothing was downloaded")).text()
  csv.rows(text, ',').map(cells => cells.join(","))
}

test "the download has a row for each zone and each survey that counts" with scenarios, test_tabs {
  play(() => {
    id = zoned_line()
    (jun, jul, aug, _) = up_to_september(joined("ann"), id)
    tab = each(signed_in("admin"), joined("bo")).open_tab("/lines/{id}")
    rows = downloaded_zones(tab)
    expect tab.downloads()[0].name == "Tern Bay North zones.csv"
    expect rows[0].ends_with("beach,line,zone,from_m,to_m,date,survey_id,change_m3_per_m")
    expect rows[1..] == [
      "Tern Bay,North,Dune,0,4,2026-06-10,{jun},0.000000",
      "Tern Bay,North,Dune,0,4,2026-07-10,{jul},-0.050000",
      "Tern Bay,North,Dune,0,4,2026-08-10,{aug},-0.100000",
      "Tern Bay,North,Berm,4,12,2026-06-10,{jun},0.000000",
      "Tern Bay,North,Berm,4,12,2026-07-10,{jul},",
      "Tern Bay,North,Berm,4,12,2026-08-10,{aug},0.200000",
    ]

    set_aside(signed_in("admin"), jul)
    wait(2s)
    expect downloaded_zones(tab) == rows.filter(row => not row.contains(jul))
  })
}

test "the download's figures are exact, and a name can't run as a formula"
    with scenarios, test_tabs {
  play(() => {
    (ann, pier) = (joined("ann"), new_line("Pier", spacing: 1.53))
    _ = new_zone(pier, "=Bar", 3.06, 7.65)
    _ = accepted(ann, pier, [0, 0, 0, 0, 0], on: "2026-01-01")
    later = accepted(ann, pier, [0, 0, 1, 0, 0], on: "2026-02-01")
    expect downloaded_zones(ann.open_tab("/lines/{pier}"))[2]
      == "Tern Bay,Pier,'=Bar,3.06,7.65,2026-02-01,{later},0.003825"
  })
}

// The area between a profile and the marker's level in a zone, from the readings alone. Each
// reading lifts half of its own step, and all of every later one.
fn area_under(readings: [i8], zone: Zone, width: Int) -> Int? {
  if readings.size < zone.to_pole { return none }
  var area = 0
  for step in zone.from_pole..zone.to_pole {
    area += width / 2 * Int(readings[step])
    for reading in readings[..step] { area += width * Int(reading) }
  }

  area
}

type Pole = Int where 0 <= it <= 4

test "a zone's figures agree with a plain model" (
  walks: List<List<i8>>,
  from_pole: Pole,
  more: Pole,
  spacing: Spacing,
) {
  zone = Zone { id: "z", name: "Berm", from_pole, to_pole: from_pole + 1 + more }
  var counting = List<Opened>(), areas = List<Int?>()
  for i, walk in walks {
    if walk.is_empty() { continue }
    readings = walk[..min(walk.size, 12)]
    steps = readings.map(out => Step { out: Int(out), back: -Int(out) })
    details = Details { day: day("2026-01-01") }
    survey = Survey { line_id: "north", tolerance: 20, details, steps, stage: :accepted }
    counting.push(Opened { id: "{i}", volunteer_id: "ann", survey })
    areas.push(area_under(readings, zone, spacing.units * 10))
  }

  found = of_zone(zone, counting, spacing)
  covered = areas.filter_map(area => area)
  expect found.figures.map(it => it.amount) == areas.map(it => it.map(area => area - covered[0]))
  changes = (found.since_first?.amount, found.since_previous?.amount)
  if covered is [.., previous, latest] {
    expect changes == (latest - covered[0], latest - previous)
  } else {
    expect changes == (none, none)
  }
}

test "a line's tables fit a phone, even with the longest name" with scenarios, test_tabs {
  play(() => {
    North { id, .. } = five_surveys()
    _ = new_zone(id, "W".repeat(30), 0, 12)
    tab = signed_in("admin").open_tab("/lines/{id}")
    tab.resize(360, 800)
    for part in ["html", ".zones", ".visits"] { expect not tab.overflows_horizontally(css(part)) }
  })
}
