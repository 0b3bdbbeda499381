import test_tabs
import server/scenarios
import ../share/profile { Step }
import ./account { joined, signed_in }
import ./main { play }
import ./north { five_surveys, North, up_to_september, zoned_line }
import ./shore { accepted, new_line, new_zone, set_aside }
import ./survey { day, Details, Survey }
import ./surveys { table_rows }

// Each zone's figures, in thousandths of a m³/m.
fn trends(line_id: Str) -> List<List<Int?>> {
  signed_in("admin")
    .send(Server.history.of_line(line_id)).zones
    .map(it => it.figures.map(figure => figure.amount.map(amount => amount / 1_000)))
}

test "a zone shows the loss that one short survey hides from the trend over shared ground"
    with scenarios {
  play(() => {
    (ann, id) = (joined("ann"), new_line())
    _ = accepted(ann, id, List.filled(30, -80), on: "2026-01-01")
    _ = accepted(ann, id, List.filled(3, -80), on: "2026-02-01")
    _ = accepted(ann, id, List.filled_by(30, i => if i < 3 { -80 } else { -100 }), on: "2026-03-01")
    _ = new_zone(id, "All", 0, 60)
    trend = ann.send(Server.history.of_line(id)).trend
    expect trend?.length == 6_000 and trend?.points.map(it => it.amount) == [0, 0, 0]
    expect trends(id) == [[0, none, -14_580]]
  })
}

test "a zone's trend goes by the surveys that count, from the first that covers it" with scenarios {
  play(() => {
    North { id, jun, jul, sep, .. } = five_surveys()
    admin = signed_in("admin")
    set_aside(admin, sep)
    expect trends(id) == [[0, -50, -100, 0], [0, none, 200, 50]]
    set_aside(admin, jun)
    expect trends(id) == [[0, -50, 50], [none, 0, -150]]
    set_aside(admin, jul)
    expect trends(id) == [[0, 100], [0, -150]]
  })
}

test "the table of zones is the same for a scientist and a volunteer" with scenarios, test_tabs {
  play(() => {
    (ann, id) = (joined("ann"), zoned_line())
    _ = up_to_september(ann, id)
    (person, buttons) = each((signed_in("admin"), " | "), (joined("bo"), ""), (ann, ""))
    expect table_rows(person.open_tab("/lines/{id}"), ".zones") == [
      "Dune | 0 to 4 m | Aug 10, 2026 | −0.10 m³/m since Jun 10, 2026 | −0.05 m³/m since Jul 10, 2026{buttons}",
      "Berm | 4 to 12 m | Aug 10, 2026 | +0.20 m³/m since Jun 10, 2026 | +0.20 m³/m since Jun 10, 2026{buttons}",
    ]
  })
}

test "a zone's row passes over surveys that are set aside or too short" with scenarios, test_tabs {
  play(() => {
    North { ann, id, jun, aug, sep, .. } = five_surveys()
    _ = accepted(ann, id, List.filled(5, -100), on: "2026-11-10")
    set_aside(signed_in("admin"), sep)
    tab = ann.open_tab("/lines/{id}")
    expect table_rows(tab, ".zones")[1]
      == "Berm | 4 to 12 m | Oct 10, 2026 | +0.05 m³/m since Jun 10, 2026 | −0.15 m³/m since Aug 10, 2026"

    for bad in [jun, aug] { set_aside(signed_in("admin"), bad) }
    tab.reload()
    expect table_rows(tab, ".zones")[1]
      == "Berm | 4 to 12 m | Oct 10, 2026 | Too few surveys | Too few surveys"
  })
}

// The area between a profile and the marker's level in a zone, from the readings alone. Each
// reading lifts half of its own step, and all of every later one.
fn area_under(readings: [i8], zone: Zone, width: Int) -> Int? {
  if readings.size < zone.to_pole { return none }
  var area = 0
  for step in zone.from_pole..zone.to_pole {
    area += width / 2 * Int(readings[step])
    for reading in readings[..step] { area += width * Int(reading) }
  }

  area
}

type Pole = Int where 0 <= it <= 4

test "a zone's figures agree with a plain model" (
  walks: List<List<i8>>,
  from_pole: Pole,
  more: Pole,
  spacing: Spacing,
) {
  zone = Zone { id: "z", name: "Berm", from_pole, to_pole: from_pole + 1 + more }
  var counting = List<Opened>(), areas = List<Int?>()
  for i, walk in walks {
    if walk.is_empty() { continue }
    readings = walk[..min(walk.size, 12)]
    steps = readings.map(out => Step { out: Int(out), back: -Int(out) })
    details = Details { day: day("2026-01-01") }
    survey = Survey { line_id: "north", tolerance: 20, details, steps, stage: :accepted }
    counting.push(Opened { id: "{i}", volunteer_id: "ann", survey })
    areas.push(area_under(readings, zone, spacing.units * 10))
  }

  found = of_zone(zone, counting, spacing)
  covered = areas.filter_map(area => area)
  expect found.figures.map(it => it.amount) == areas.map(it => it.map(area => area - covered[0]))
  changes = (found.since_first?.amount, found.since_previous?.amount)
  if covered is [.., previous, latest] {
    expect changes == (latest - covered[0], latest - previous)
  } else {
    expect changes == (none, none)
  }
}
