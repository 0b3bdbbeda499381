// What a survey's screen shows.
import test_tabs { BrowserTab, css }
import server/scenarios { TestClient, wait }
import ./account { joined, rename_to, signed_in }
import ./fieldwork
import ./main { play }
import ./people { invited }
import ./review
import ./screens { downloaded_rows, drawn, figures, point_across, table_rows }
import ./shore { accepted, correct, enter, handed_in, new_line, seen_by, walked_out }

with scenarios, test_tabs

// From the sea, its steps agree, were repeated, need a repeat, and haven't been walked back.
fn half_checked(ann: TestClient) -> Text {
  id = walked_out(ann, new_line(spacing: 2.5), [100, -300, -999, -100])
  ann.send(Server.fieldwork.turn_back(seen_by(ann, id)))
  enter(ann, id, [105, 210, -200, 279])
  id
}

test "the profile is drawn from the outward readings and the repeats" {
  play(() => {
    ann = joined("ann")
    tab = ann.open_tab("/surveys/{half_checked(ann)}")

    // The heights are 0, 100, −200, −400 and −500 mm, and the axis runs from 100 down to −500.
    expect tab.texts(css(".y-tick")) == ["−0.5", "−0.4", "−0.3", "−0.2", "−0.1", "0", "0.1"]
    expect tab.texts(css(".x-tick")) == ["0", "2", "4", "6", "8", "10"]
    expect drawn(tab, ".surface") == "0.00,16.67 25.00,0.00 50.00,50.00 75.00,83.33 100.00,100.00"
    expect drawn(tab, ".step.unchecked") == "0.00,16.67 25.00,0.00"
    expect drawn(tab, ".step.needs_repeat") == "25.00,0.00 50.00,50.00"
    expect drawn(tab, ".step.repeated") == "50.00,50.00 75.00,83.33"

    // The poles stand at the ends of the step that's to be repeated.
    expect tab.count(css(".pole")) == 2
    expect tab.count(css(".pole[style*='left: {each(25, 50)}']")) == 1
  })
}

test "pointing at the profile reads out the nearest pole" {
  play(() => {
    ann = joined("ann")
    tab = ann.open_tab("/surveys/{half_checked(ann)}")
    point_across(tab, ".chart", 0.7)
    expect tab.texts(css(".readout > *")) == ["7.5 m out", "−400 mm"]
  })
}

test "the table has each reading, how far apart they are, and the height that they lead to" {
  play(() => {
    ann = joined("ann")
    tab = ann.open_tab("/surveys/{half_checked(ann)}")
    expect table_rows(tab, ".readings") == [
      "1 | 2.5 | Hidden |  |  |  | Hidden | Not walked back | ",
      "2 | 5 | −300 | +279 | 21 |  | −200 | Needs a repeat | ",
      "3 | 7.5 | −999 | +210 | 789 | −200 | −400 | Repeated | ",
      "4 | 10 | −100 | +105 | 5 |  | −500 | Agrees | ",
    ]
  })
}

test "the figures follow the walk back, and a repeat that matches neither reading is marked" {
  play(() => {
    ann = joined("ann")
    id = half_checked(ann)
    tab = ann.open_tab("/surveys/{id}")
    expect figures(tab)[..7]
      == ["10 m", "4 steps of 2.5 m", "−500 mm", "from the marker", "3 of 4", "1 repeat", "–"]
    expect not tab.is_visible("Repeat matches neither")

    enter(ann, id, [-350, -98])
    tab.reload()
    expect figures(tab)[2..7] == ["−550 mm", "from the marker", "4 of 4", "2 repeats", "−54 mm"]
    expect tab.is_visible("Repeat matches neither")
  })
}

test "a survey with no readings has a screen too" {
  play(() => {
    ann = joined("ann")
    tab = ann.open_tab("/surveys/{walked_out(ann, new_line(), [])}")
    expect tab.is_visible("No readings yet.") and figures(tab)[0] == "0 m"
  })
}

test "on a phone the table fits, and each column keeps its own heading" {
  play(() => {
    ann = joined("ann")
    tab = ann.open_tab("/surveys/{half_checked(ann)}")
    tab.resize(360, 800)
    expect tab.texts(css(".readings th")) == ["Step", "Out", "Back", "Repeat", "Height", "Correct"]
    expect table_rows(tab, ".readings")[2] == "3 | −999 | +210 | −200 | −400 | "
    expect not tab.overflows_horizontally(css(each("html", ".readings")))
  })
}

test "at any width, just the steps that need another look say so, and only once" {
  set_time_limit(2m)
  play(() => {
    ann = joined("ann")
    id = half_checked(ann)
    correct(ann, id, 0, Step { out: 100, back: 300, repeat: -100 })
    tab = ann.open_tab("/surveys/{id}")
    tab.resize(each(360, 641, 832, 833, 1024, 1280), 800)
    warnings = table_rows(tab, ".readings")
      .map(row => (row.count("Repeat matches neither"), row.count("Needs a repeat")))
    expect warnings == [(1, 0), (0, 1), (0, 0), (0, 0)]
    expect not tab.overflows_horizontally(css("html"))
    expect not tab.overflows_horizontally(css(".readings"))
  })
}

test "a survey downloads with a row for each pole, in plain numbers" {
  play(() => {
    ann = joined("ann")
    tab = ann.open_tab("/surveys/{half_checked(ann)}")
    tab.click("Download CSV")
    expect tab.downloads()[0].name == "Tern Bay North 2027-03-01.csv"
    expect downloaded_rows(tab)[0].ends_with("status,distance_m,out_mm,back_mm,repeat_mm,height_mm")
    expect downloaded_rows(tab)[1..] == [
      "Tern Bay,North,2027-03-01,ann,Walking back,0,,,,0",
      "Tern Bay,North,2027-03-01,ann,Walking back,2.5,100,,,100",
      "Tern Bay,North,2027-03-01,ann,Walking back,5,-300,279,,-200",
      "Tern Bay,North,2027-03-01,ann,Walking back,7.5,-999,210,-200,-400",
      "Tern Bay,North,2027-03-01,ann,Walking back,10,-100,105,,-500",
    ]
  })
}

test "a long survey's readings go on to a second page" {
  play(() => {
    ann = joined("ann")
    tab = ann.open_tab("/surveys/{walked_out(ann, new_line(), List.filled(51, -10))}")
    tab.click("Next page")
    expect table_rows(tab, ".readings") == ["51 | 102 | −10 |  |  |  | −510 | Not walked back | "]
  })
}

fn walker(tab: BrowserTab) -> List<Text> { tab.texts(css(".volunteer")) }

test "scientists and admins see the volunteer's address at every stage, even once they're disabled" {
  play(() => {
    ((bo, bos_id), (sue, _), north) = (invited("bo"), invited("sue", :scientist), new_line())
    anns = walked_out(joined("ann"), north, [])
    rename_to(bo, "ann")
    (started, finished) = (walked_out(bo, north, []), handed_in(bo, north, [-10]))
    office = each(sue, signed_in("admin")).open_tab("/surveys/{anns}")
    expect walker(office) == ["Walked by ann ann@example.com"]
    for id in [started, finished] {
      office.visit("/surveys/{id}")
      expect walker(office) == ["Walked by ann bo@example.com"]
    }

    office.click("Accept")
    office.click("Accept it")
    sue.send(Server.people.set_disabled(bos_id, true))
    office.reload()
    expect office.is_visible("Accepted") and walker(office) == ["Walked by ann bo@example.com"]
  })
}

test "a volunteer isn't sent that address, and it's in nobody's download" {
  play(() => {
    (ann, bo, admin, north) = (joined("ann"), joined("bo"), signed_in("admin"), new_line())
    rename_to(bo, "Ann")
    id = handed_in(bo, north, [-10])
    admin.send(Server.review.accept(seen_by(admin, id)))
    for volunteer in [ann, bo] {
      expect volunteer.send(Server.people.volunteer_address(id)) fails e and e.kind is :forbidden
      expect not volunteer.post_call(Server.surveys.one(id)).contains("@")
    }

    expect walker(ann.open_tab("/surveys/{id}", browser: "ann")) == ["Walked by Ann"]
    tab = each(ann, admin).open_tab("/surveys/{id}")
    tab.click("Download CSV")
    tab.visit("/lines/{north}")
    tab.click("Download accepted")
    expect tab.downloads().map(file => (file.text().contains(",Ann,"), file.text().contains("@")))
      == [(true, false), (true, false)]
  })
}

test "a scientist who is made a volunteer stops seeing the address, and keeps the survey" {
  play(() => {
    (sue, sues_id) = invited("sue", :scientist)
    office = sue.open_tab("/surveys/{accepted(joined("bo"), new_line(), [-10])}")
    expect walker(office) == ["Walked by bo bo@example.com"]
    signed_in("admin").send(Server.people.set_role(sues_id, :volunteer))
    wait(1m)
    expect walker(office) == ["Walked by bo"] and office.count(css("[role=alert]:not(:empty)")) == 0
  })
}

test "a long name and a long address fit on a phone" {
  play(() => {
    (bo, bos_id) = invited("b".repeat(60))
    id = walked_out(bo, new_line(), [])
    office = signed_in("admin").open_tab("/surveys/{id}")
    office.resize(360, 800)
    expect not office.overflows_horizontally(css("html"))

    signed_in("admin").send(Server.people.set_disabled(bos_id, true))
    office.visit("/people")
    office.click("Discard surveys by {"b".repeat(60)}@example.com")
    expect not office.overflows_horizontally(css("dialog"))
  })
}
