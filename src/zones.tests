import tasks
import test_tabs { BrowserTab, css }
import server/scenarios { kill, start, wait }
import ./account { joined, signed_in }
import ./main { play }
import ./north { zoned_line }
import ./people { invited }
import ./shore { new_line, new_zone, set_tolerance }

with scenarios

fn saved_zones(line_id: Str) -> List<Zone> {
  signed_in("admin").send(Server.lines.one(line_id)).zones
}

// Each zone's name, and the numbers of the poles at its ends.
fn listed(line_id: Str) -> List<Text> {
  saved_zones(line_id).map(it => "{it.name} {it.from_pole}-{it.to_pole}")
}

const berm = Outline { name: "Berm", from: 4, to: 12 }

test "a zone is refused with what's wrong, whether it's new or changed" {
  play(() => {
    (admin, north) = (signed_in("admin"), zoned_line())
    refusals: List<(Outline, Text)> = [
      (
        Outline { name: "Bar", from: 3, to: 8 },
        "That isn't at a pole. The nearest are at 2 and 4 m.",
      ),
      (
        Outline { name: "Bar", from: 2, to: 8.01 },
        "That isn't at a pole. The nearest are at 8 and 10 m.",
      ),
      (
        Outline { name: "Bar", from: 8, to: 8 },
        "The end has to be farther from the marker than the start.",
      ),
      (
        Outline { name: "Bar", from: 8, to: 4 },
        "The end has to be farther from the marker than the start.",
      ),
      (Outline { name: "Bar", from: -2, to: 4 }, "Enter 0 to 1000 m, which is step 500."),
      (Outline { name: "Bar", from: 0, to: 1002 }, "Enter 0 to 1000 m, which is step 500."),
      (Outline { name: " dune ", from: 0, to: 8 }, "This line already has a zone with this name."),
    ]

    berms_id = saved_zones(north)[1].id
    for (outline, reason) in refusals {
      expect admin.send(Server.zones.add(north, outline)) fails e and e.message == reason
      expect admin.send(Server.zones.change(north, berms_id, Edit.of(berm, outline))) fails e
        and e.message == reason
    }

    expect listed(north) == ["Dune 0-2", "Berm 2-6"]
  })
}

test "a zone's ends go by its line's own step length" {
  play(() => {
    pier = new_line("Pier", spacing: 1.53)
    expect new_zone(pier, "Bar", 3, 7.65) fails e and e.message.ends_with("at 1.53 and 3.06 m.")
    _ = new_zone(pier, "Bar", 3.06, 7.65)
    _ = new_zone(pier, "Last", 763.47, 765)
    expect listed(pier) == ["Bar 2-5", "Last 499-500"]
  })
}

test "a volunteer can't add, change or remove a zone" {
  play(() => {
    (ann, north) = (joined("ann"), zoned_line())
    (zone, bar) = (saved_zones(north)[1], Outline { ..berm, name: "Bar" })
    expect ann.send(Server.zones.add(north, bar)) fails e and e.kind is :forbidden
    expect ann.send(Server.zones.change(north, zone.id, Edit.of(berm, bar))) fails e
      and e.kind is :forbidden
    expect ann.send(Server.zones.remove(north, Seen.of(zone))) fails e and e.kind is :forbidden
    expect listed(north) == ["Dune 0-2", "Berm 2-6"]
  })
}

test "even a retired line takes up to six zones, which are listed by start, end and name" {
  play(() => {
    (admin, north) = (signed_in("admin"), zoned_line())
    admin.send(Server.lines.set_retired(north, true))
    _ = new_zone(north, "All", 0, 1000)
    expect listed(north) == ["Dune 0-2", "All 0-500", "Berm 2-6"]
    for name in ["Crest", "apron"] { _ = new_zone(north, name, 4, 12) }
    bars_id = new_zone(north, "Bar", 20, 30)
    expect new_zone(north, "Trough", 30, 40) fails e and e.message.contains("up to 6 zones")
    _ = new_zone(new_line("Pier"), "Dune", 0, 4)

    bar = Outline { name: "Bar", from: 20, to: 30 }
    moved = Outline { name: "BAR", from: 0, to: 2 }
    _ = admin.send(Server.zones.change(north, bars_id, Edit.of(bar, moved)))
    set_tolerance(north, 35)
    kill()
    start([])
    expect listed(north)
      == ["BAR 0-1", "Dune 0-2", "All 0-500", "apron 2-6", "Berm 2-6", "Crest 2-6"]
  })
}

test "nothing that's sent from an old screen undoes another scientist's edit" {
  play(() => {
    (admin, (sue, _), north) = (signed_in("admin"), invited("sue", :scientist), zoned_line())
    line = admin.send(Server.lines.one(north))
    (dune, old_berm) = (line.zones[0], line.zones[1])
    _ = sue.send(Server.zones.change(north, old_berm.id, Edit.of(berm, Outline { ..berm, to: 10 })))

    shortening = Server.zones.change(north, old_berm.id, Edit.of(berm, Outline { ..berm, to: 8 }))
    expect admin.send(shortening) fails e and e.message.contains("changed")
    expect admin.send(Server.zones.remove(north, Seen.of(old_berm))) fails e
      and e.message.contains("changed")
    expect admin.send(Server.lines.delete(Seen.of(line))) fails e and e.message.contains("changed")
    admin.send(Server.zones.remove(north, Seen.of(dune)))
    expect listed(north) == ["Berm 2-5"]

    sue.send(Server.zones.remove(north, Seen.of(saved_zones(north)[0])))
    _ = new_zone(north, "Berm", 4, 12)
    expect admin.send(shortening) fails e and e.message == "That zone has been removed."
    expect listed(north) == ["Berm 2-6"]
  })
}

test "of two scientists who add the same zone or the sixth at once, just one is saved" {
  (count, rivals_name) = each((1, "bar"), (5, "Trough"))
  play(() => {
    (admin, (sue, _), north) = (signed_in("admin"), invited("sue", :scientist), new_line())
    for number in 0..count { _ = new_zone(north, "Zone {number}", 0, 2) }
    replies = simulate(only: [], () => {
      tasks.map_index(2, i => if i == 0 {
        sue.post_call(Server.zones.add(north, Outline { ..berm, name: "Bar" }))
      } else {
        admin.post_call(Server.zones.add(north, Outline { ..berm, name: rivals_name }))
      })
    })

    expect replies.map(reply => reply.status()).sorted() == [200, 400]
    expect listed(north)[count..]
      == ["{if replies[0].status() == 200 { "Bar" } else { rivals_name }} 2-6"]
  })
}

fn fill_in(tab: BrowserTab, name: Str, from: Str, to: Str) {
  tab.type("Name", name)
  tab.type("Start (m)", from)
  tab.type("End (m)", to)
}

test "a scientist adds, changes and removes a zone on the line's screen" with test_tabs {
  play(() => {
    pier = new_line("Pier", spacing: 1.53)
    office = signed_in("admin").open_tab("/lines/{pier}")
    anns = joined("ann").open_tab("/lines/{pier}", browser: "ann")
    expect not anns.is_visible("Zones")
    office.click("Add a zone")
    for (name, from, reason) in [
      ("Bar", "3", "That isn't at a pole. The nearest are at 1.53 and 3.06 m."),
      (" ", "3.06", "Enter a name of up to 30 characters."),
      ("é".repeat(31), "3.06", "Enter a name of up to 30 characters."),
    ] {
      fill_in(office, name, from, "7.65")
      office.click("Add the zone")
      expect office.texts(css(".field .field-error")) == [reason] and listed(pier).is_empty()
    }

    fill_in(office, "é".repeat(30), "3.06", "7.65")
    office.click("Add the zone")
    office.click("Edit {"é".repeat(30)}")
    expect (office.value("Start (m)"), office.value("End (m)")) == ("3.06", "7.65")
    fill_in(office, "Bar", "0", "15.3")
    office.click("Save")
    anns.reload()
    expect anns.texts(css(".zones td"))
      == ["Bar", "0 to 15.3 m", "Not covered", "Too few surveys", "Too few surveys"]
    expect not anns.is_visible(each("Add a zone", "Edit Bar", "Remove Bar"))

    office.click("Add a zone")
    expect office.value("Name") == ""
    office.click("Cancel")
    office.click("Remove Bar")
    office.click("Remove it")
    expect listed(pier).is_empty() and office.count(css(".zones")) == 0
  })
}

test "of two scientists who have a zone open, the second is stopped and told" with test_tabs {
  play(() => {
    north = zoned_line()
    office = signed_in("admin").open_tab("/lines/{north}")
    sues = invited("sue", :scientist).0.open_tab("/lines/{north}", browser: "sue")
    for tab in [office, sues] { tab.click("Edit Berm") }
    sues.type("End (m)", "8")
    office.type("End (m)", "10")
    office.click("Save")
    wait(each(0s, 2s))
    sues.click("Save")
    expect sues.has_text(css("dialog"), "changed") and listed(north) == ["Dune 0-2", "Berm 2-5"]

    office.click("Remove Berm")
    office.click("Remove it")
    wait(2s)
    expect sues.is_visible("Someone else has removed this zone.")
  })
}
