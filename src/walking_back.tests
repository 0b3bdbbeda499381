// What a volunteer's own screen hides on the way back.
import test_tabs { BrowserTab, css }
import server/scenarios
import ../share/profile { Reading, Step }
import ../share/units
import ./account { joined, signed_in }
import ./fieldwork
import ./main { play }
import ./people { invited }
import ./screens { downloaded_rows, drawn, figures, save, table_rows }
import ./shore { correct, new_line, seen_by, walked_out }

with scenarios, test_tabs

const outward: List<Reading> = [115, 82, -240, -600, -400]
const pole_heights: List<Text> = ["+115", "+197", "−43", "−643", "−1,043"]

const note =
  "Each step's figures are hidden until you've walked it back, so they can't sway your check."

// What the chart reads out at the marker, and then at each of the five poles.
fn pole_readouts(tab: BrowserTab) -> List<Text> {
  for _ in 0..12 { tab.press_in(css(".plot"), "left") }  // The axis can go well past the last pole.
  List.filled_by(6, _ => {
    text = tab.texts(css(".readout > span")).join("")
    tab.press("right")
    text
  })
}

// Checks the table, the chart and the note. Just the first `count` steps should be hidden.
fn expect_hidden(tab: BrowserTab, count: Int) {
  expect tab.count(css(".readings tbody tr:has(td)")) == 5
  read_out = pole_readouts(tab)
  expect read_out[0] == "0 mm" and tab.is_visible(note) == (count > 0)
  for index, row in table_rows(tab, ".readings") {
    cells = row.split_text(" | ").list()
    expect (cells[2], cells[6], read_out[index + 1])
      == if index < count {
        ("Hidden", "Hidden", "Hidden")
      } else {
        (units.signed_millimeters(outward[index]), pole_heights[index], "{pole_heights[index]} mm")
      }
  }

  expect figures(tab)[2] == if count == 5 { "Hidden" } else { "−1,043 mm" }
}

test "each step is hidden from its volunteer until they've walked it back, but not from a scientist" {
  set_time_limit(2m)
  play(() => {
    // A scientist's own walk back is blind too.
    ann = if each(true, false) { joined("ann") } else { invited("ann", :scientist).0 }
    address = "/surveys/{walked_out(ann, new_line(spacing: 2.5), outward)}"
    tab = ann.open_tab(address, browser: "ann")
    expect_hidden(tab, 0)
    tab.click("Turn back at 12.5 m")
    expect_hidden(tab, 5)
    office = signed_in("admin").open_tab(address)
    expect_hidden(office, 0)
    expect drawn(tab, ".surface") == drawn(office, ".surface")

    save(tab, "400")
    expect_hidden(tab, 4)
    tab.reload()
    expect_hidden(tab, 4)
    expect table_rows(tab, ".readings")[4] == "5 | 12.5 | −400 | +400 | 0 |  | −1,043 | Agrees | "

    save(tab, "500")
    expect table_rows(tab, ".readings")[3]
      == "4 | 10 | −600 | +500 | 100 |  | −643 | Needs a repeat | "
    expect tab.is_visible("Please repeat · step 4")
    tab.click("Repeat it later")
    for done, size in ["240", "-82", "-115"] {
      expect_hidden(tab, 3 - done)
      save(tab, size)
    }

    expect_hidden(tab, 0)
  })
}

test "at any width, no hidden figure is anywhere on the screen, even one that was just saved" {
  set_time_limit(2m)
  play(() => {
    ann = joined("ann")
    id = walked_out(ann, new_line(), outward[..4])
    correct(ann, id, 2, Step { out: -240, repeat: -255 })
    tab = ann.open_tab("/surveys/{id}")
    tab.resize(each(360, 832, 833, 1280), 800)
    save(tab, "400")
    secrets = ["115", "82", "240", "255", "600", "400", "197", "58", "658", "1,058"]
    expect secrets.all(figure => tab.screen().contains(figure))

    tab.click("Turn back at 10 m")
    expect secrets.filter(figure => tab.has_text(css("main"), figure)) == []
    expect tab.is_visible("Saved a reading for step 5.")
    expect not tab.overflows_horizontally(css("html"))
    expect not tab.overflows_horizontally(css(".readings"))
  })
}

test "correcting a step and the download still show everything" {
  play(() => {
    ann = joined("ann")
    id = walked_out(ann, new_line(), outward)
    ann.send(Server.fieldwork.turn_back(seen_by(ann, id)))
    tab = ann.open_tab("/surveys/{id}")
    tab.click("Download CSV")
    expect downloaded_rows(tab)[3] == "Tern Bay,North,2027-03-01,ann,Walking back,4,82,,,197"
    tab.click("Correct step 2")
    expect (tab.value("Out: rise or fall"), tab.value("Out in millimeters")) == ("rise", "82")
  })
}
