// What a survey's screen shows.
import test_tabs { BrowserTab, css }
import server/scenarios { TestClient }
import ./account { joined }
import ./fieldwork
import ./main { play }
import ./shore { enter, new_line, seen_by, walked_out }

with scenarios, test_tabs

// From the sea, its steps agree, were repeated, need a repeat, and haven't been walked back.
fn half_checked(ann: TestClient) -> Text {
  id = walked_out(ann, new_line(spacing: 2.5), [100, -300, -999, -100])
  ann.send(Server.fieldwork.turn_back(seen_by(ann, id)))
  enter(ann, id, [105, 210, -200, 279])
  id
}

pub fn drawn(tab: BrowserTab, shape: Str) -> Text? { tab.attribute(css(shape), "points") }

test "the profile is drawn from the outward readings and the repeats" {
  play(() => {
    ann = joined("ann")
    tab = ann.open_tab("/surveys/{half_checked(ann)}")

    // The heights are 0, 100, −200, −400 and −500 mm, and the axis runs from 100 down to −500.
    expect tab.texts(css(".y-tick")) == ["−0.5", "−0.4", "−0.3", "−0.2", "−0.1", "0", "0.1"]
    expect tab.texts(css(".x-tick")) == ["0", "2", "4", "6", "8", "10"]
    expect drawn(tab, ".surface") == "0.00,16.67 25.00,0.00 50.00,50.00 75.00,83.33 100.00,100.00"
    expect drawn(tab, ".step.unchecked") == "0.00,16.67 25.00,0.00"
    expect drawn(tab, ".step.needs_repeat") == "25.00,0.00 50.00,50.00"
    expect drawn(tab, ".step.repeated") == "50.00,50.00 75.00,83.33"
  })
}

test "pointing at the profile reads out the nearest pole" {
  play(() => {
    ann = joined("ann")
    tab = ann.open_tab("/surveys/{half_checked(ann)}")
    tab.point_at(css(".plot-area"), tab.bounding_box(css(".plot-area")).width * 0.7, 20.0)
    expect tab.texts(css(".readout > *")) == ["7.5 m out", "−400 mm"]
  })
}
