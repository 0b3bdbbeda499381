import test_tabs { BrowserTab, css }
import server/scenarios { TestClient }
import ./account { joined, signed_in }
import ./main { play }
import ./screens { downloaded_rows, drawn, point_across, table_rows }
import ./shore { accepted, day, handed_in, new_line, shown_to }
import ./surveys

with scenarios, test_tabs

// Returns a line of 2 m steps. Its surveys are saved out of order, and one isn't accepted.
fn surveyed_line(ann: TestClient) -> Text {
  north = new_line()
  _ = accepted(ann, north, [-400, -100, -100], on: "2027-02-10")     // 0, −400, −500, −600
  _ = accepted(ann, north, [-100, -100], on: "2027-01-01")           // 0, −100, −200
  _ = handed_in(ann, north, [900], on: "2027-01-21")                 // 0, 900
  _ = accepted(ann, north, [0, -100, -100, -100], on: "2027-01-11")  // 0, 0, −100, −200, −300
  north
}

test "each survey is set against the accepted one before it, over the ground that they share" {
  play(() => {
    tab = signed_in("admin").open_tab("/lines/{surveyed_line(joined("ann"))}")
    expect table_rows(tab, ".visits") == [
      "Feb 10, 2027 | ann | 6 m | Accepted | −2.00 m³/m since Jan 11, 2027, over 6 m",
      "Jan 21, 2027 | ann | 2 m | Awaiting review | +0.90 m³/m since Jan 11, 2027, over 2 m",
      "Jan 11, 2027 | ann | 8 m | Accepted | +0.30 m³/m since Jan 1, 2027, over 4 m",
      "Jan 1, 2027 | ann | 4 m | Accepted | ",
    ]
    tab.click("Compare surveys")
    expect tab.is_visible("From Jan 11, 2027 to Feb 10, 2027")
  })
}

test "the charts have only accepted surveys, and the trend only ground that they all covered" {
  play(() => {
    tab = signed_in("admin").open_tab("/lines/{surveyed_line(joined("ann"))}")
    expect tab.texts(css(".recent .legend span")) == ["Feb 10, 2027", "Jan 11, 2027", "Jan 1, 2027"]
    expect drawn(tab, "polyline.age-0") == "0.00,0.00 25.00,66.67 50.00,83.33 75.00,100.00"

    // Over the first 4 m, that's 0, +0.3 and −0.9 m³/m, on days 0, 10 and 40.
    expect tab.has_text(css(".trend"), "Over the first 4 m,")
    expect tab.texts(css(".trend .y-tick"))
      == ["−1", "−0.8", "−0.6", "−0.4", "−0.2", "0", "0.2", "0.4"]
    expect tab.texts(css(".trend .x-tick")) == ["Jan 1, 2027", "Feb 10, 2027"]
    expect drawn(tab, ".trend polyline") == "0.00,28.57 25.00,7.14 100.00,92.86"
  })
}

test "a line shows more as its first surveys come in, even on one day" {
  play(() => {
    (ann, north) = (joined("ann"), new_line())
    tab = ann.open_tab("/lines/{north}")
    expect tab.is_visible("No surveys yet. Yours could be the first.")
    for count in 1..=2 {
      _ = accepted(ann, north, [-100])
      tab.reload()
      expect tab.count(css(".chart")) == count and tab.is_visible("Compare surveys") == (count == 2)
    }
  })
}

test "a line's card goes by its accepted surveys" {
  play(() => {
    ann = joined("ann")
    _ = handed_in(ann, surveyed_line(ann), [500])
    tab = ann.open_tab("/")
    expect tab.texts(css(".line-card p"))
      == ["3 surveys, last on Feb 10, 2027", "−2.00 m³/m since Jan 11, 2027, over 6 m"]
    expect drawn(tab, ".sparkline polyline") == "0.00,0.00 33.33,66.67 66.67,83.33 100.00,100.00"
  })
}

test "a line's card gives the length that its change covers, and not its latest survey's" {
  play(() => {
    (ann, pier) = (joined("ann"), new_line("Pier", spacing: 1.5))
    _ = accepted(ann, pier, [-100], on: "2027-01-01")
    _ = accepted(ann, pier, [-300, -100, -100], on: "2027-02-01")
    expect ann.open_tab("/").texts(css(".line-card p"))[1]
      == "−0.15 m³/m since Jan 1, 2027, over 1.5 m"
  })
}

test "a scientist can set a survey against the one before it, before accepting it" {
  play(() => {
    tab = signed_in("admin").open_tab("/lines/{surveyed_line(joined("ann"))}")
    tab.click("Jan 21, 2027")
    expect tab.texts(css(".since p"))
      == ["+0.90 m³/m since Jan 11, 2027, over the 2 m that both covered"]
    tab.click("Compare")
    expect tab.is_visible("From Jan 11, 2027 to Jan 21, 2027")
  })
}

test "a line's download has its accepted surveys, in order of their dates" {
  play(() => {
    tab = signed_in("admin").open_tab("/lines/{surveyed_line(joined("ann"))}")
    tab.click("Download accepted")
    expect downloaded_rows(tab).filter(row => row.contains("Accepted,2,")) == [
      "Tern Bay,North,2027-01-01,ann,Accepted,2,-100,100,,-100",
      "Tern Bay,North,2027-01-11,ann,Accepted,2,0,0,,0",
      "Tern Bay,North,2027-02-10,ann,Accepted,2,-400,400,,-400",
    ]
    expect downloaded_rows(tab).size == 1 + 3 + 5 + 4
  })
}

test "a survey is never set against one that isn't accepted" {
  play(() => {
    ann = joined("ann")
    north = surveyed_line(ann)
    waiting_too = handed_in(ann, north, [500], on: "2027-01-25")
    expect shown_to(ann, waiting_too).change?.earlier_day == day("2027-01-11")
  })
}

test "a short survey shortens the whole trend, and only the latest five profiles are drawn" {
  play(() => {
    (ann, north) = (joined("ann"), new_line())
    _ = accepted(ann, north, [0, 0], on: "2027-01-01")
    for date in 2..=5 { _ = accepted(ann, north, [100, 900], on: "2027-01-0{date}") }
    _ = accepted(ann, north, [-200], on: "2027-01-06")

    past = ann.send(Server.history.of_line(north))
    expect past.trend?.points.map(it => it.amount / 1_000) == [0, 100, 100, 100, 100, -200]
    expect past.recent.map(side => side.entry.day.day) == [6, 5, 4, 3, 2]
  })
}

test "pointing at a line's charts reads out the heights at a pole, and the sand on a day" {
  play(() => {
    tab = signed_in("admin").open_tab("/lines/{surveyed_line(joined("ann"))}")
    point_across(tab, ".recent", 0.75)
    expect tab.texts(css(".recent .readout > *"))
      == ["6 m out", "Feb 10, 2027: −600 mm", "Jan 11, 2027: −200 mm"]
    point_across(tab, ".trend", 0.3)
    expect tab.texts(css(".trend .readout > *")) == ["Jan 11, 2027", "+0.30 m³/m"]
  })
}

test "the sand on a day can be read with only a keyboard" {
  play(() => {
    tab = signed_in("admin").open_tab("/lines/{surveyed_line(joined("ann"))}")
    tab.focus(css(".trend .plot"))
    for key in ["right", "right", "ctrl+right"] { tab.press(key) }
    expect tab.texts(css(".trend .readout > *")) == ["Jan 11, 2027", "+0.30 m³/m"]
  })
}

test "on every chart, the arrow keys read out all that the pointer does, in the same order" {
  set_time_limit(3m)
  play(() => {
    (admin, ann, north) = (signed_in("admin"), joined("ann"), new_line(spacing: 1.5))
    first = accepted(ann, north, [-100, -100], on: "2027-01-01")
    second = accepted(ann, north, [0, -100, -300], on: "2027-01-11")
    for rise in [50, 70] { _ = accepted(ann, north, [rise], on: "2027-01-31") }
    (address, chart) = each(
      ("/lines/{north}", ".recent"),
      ("/lines/{north}", ".trend"),
      ("/surveys/{second}", ".chart"),
      ("/compare?first={first}&second={second}", ".chart >"),
      ("/compare?first={first}&second={second}", ".low-plot"),
    )

    tab = admin.open_tab(address)
    tab.focus(css("{chart} .plot"))
    rightward = readouts_after(tab, _ => tab.press("right"))
    leftward = readouts_after(tab, _ => tab.press("left"))
    tab.press("tab")
    expect tab.count(css(".readout")) == 0

    pointed = readouts_after(tab, i => point_across(tab, "{chart} .plot", 0.05 + F64(i) * 0.18))
    expect pointed.size >= 3 and rightward == pointed
    expect leftward == pointed.reversed()[1..]
  })
}

// What's read out after each of six moves, leaving out a move that changes nothing.
fn readouts_after(tab: BrowserTab, make_move: fn(Int)) -> List<Text> {
  var shown = List<Text>()
  for i in 0..6 {
    make_move(i)
    text = tab.texts(css(".readout")).join("")
    if shown.last() != text { shown.push(text) }
  }

  shown
}

test "every figure goes by the line's own step length, and by a survey earlier on the same day" {
  play(() => {
    (ann, pier) = (joined("ann"), new_line("Pier", spacing: 5))
    _ = accepted(ann, pier, [-100, -100], on: "2027-01-01")            // 0, −100, −200
    morning = accepted(ann, pier, [-300, 0], on: "2027-01-11")         // 0, −300, −300
    evening = accepted(ann, pier, [-200, 100, -50], on: "2027-01-11")  // 0, −200, −100, −150

    // That's 5 m × (0.1 + ½ × 0.2), and from the first survey, 5 m × (−0.1 + ½ × 0.1).
    since_morning = Change {
      earlier_id: morning,
      earlier_day: day("2027-01-11"),
      amount: 1_000_000,
      length: 10_000,
    }

    past = ann.send(Server.history.of_line(pier))
    expect past.visits[0].change == since_morning
    expect ann.send(Server.history.overview())[0].change == since_morning
    expect shown_to(ann, evening).change == since_morning
    expect ann.send(Server.surveys.accepted_on(pier))[2].change == since_morning
    expect past.trend?.points.map(it => it.amount) == [0, -1_250_000, -250_000]
    expect past.trend?.length == 10_000
  })
}

test "a reply names a change's earlier survey as open tabs and scripts expect" {
  play(() => {
    (ann, north) = (joined("ann"), new_line())
    first = accepted(ann, north, [-100], on: "2027-01-01")
    reply = ann.post_call(Server.surveys.one(accepted(ann, north, [-200], on: "2027-01-11")))
    expect reply.contains(`"previous_id":"ID","previous_day":"2027-01-01"`.replace("ID", first))
  })
}

test "a line's screens go by its own step length and tolerance" {
  play(() => {
    (ann, pier) = (joined("ann"), new_line("Pier", spacing: 5, tolerance: 35))
    tab = ann.open_tab("/")
    expect tab.texts(css(".line-card .about p")) == ["Steps of 5 m"]
    _ = accepted(ann, pier, [-100, -100, -100], on: "2027-01-01")

    // The axes run out to 15 m, with a tick every 2, and down to −500 mm.
    tab.click("Pier")
    expect tab.is_visible("Steps of 5 m, checked to within 35 mm")
    expect drawn(tab, "polyline.age-0") == "0.00,0.00 33.33,20.00 66.67,40.00 100.00,60.00"
    expect tab.texts(css(".recent .x-tick")).last() == "14"
    point_across(tab, ".recent", 0.7)
    expect tab.texts(css(".recent .readout > *")) == ["10 m out", "Jan 1, 2027: −200 mm"]
    tab.click("Start a survey")
    expect tab.has_text(css("dialog"), "Set your poles 5 m apart")
    tab.click("Cancel")
    tab.click("Field sheet")
    expect tab.has_text(css("main"), "don't cancel to within 35 mm")
  })
}
