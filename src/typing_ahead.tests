// A reading that's begun while another is being saved.
import test_tabs { BrowserTab, css }
import server/scenarios { becomes_true, wait }
import ../share/profile { Step }
import ./account { joined }
import ./main { play }
import ./recording { prompt, save }
import ./shore { new_line, shown_to, walked_out }
import ./surveys { figures }

with scenarios, test_tabs

const field = "Reading in millimeters"

// Enters a reading whose reply comes 3 seconds late.
fn save_slowly(tab: BrowserTab, size: Str) {
  tab.set_network(:late_reply(3s))
  tab.type(field, size)
  tab.press("enter")
}

// Adds to what's in the field.
fn press_keys(tab: BrowserTab, keys: Str) {
  for key in keys.chars { tab.press_in(field, "{key}") }
}

test "a reading that's typed ahead doesn't become the last one's repeat" {
  play(() => {
    ann = joined("ann")
    id = walked_out(ann, new_line(), [-100, -200, -300])
    tab = ann.open_tab("/surveys/{id}")
    tab.click("Turn back at 6 m")
    save_slowly(tab, "100")
    press_keys(tab, "200")
    expect becomes_true(5s, () => prompt(tab)[0] == "Please repeat · step 3")
    for _ in 0..2 {
      tab.press("enter")
      wait(1s)
    }

    expect shown_to(ann, id).steps[1..] == [Step { out: -200 }, Step { out: -300, back: 100 }]
    expect tab.has_text(css(".field-error"), "type its reading afresh")
    save(tab, "300")
    expect shown_to(ann, id).steps[2].repeat == -300 and figures(tab)[2] == "−600 mm"
  })
}

test "a reading that's typed ahead is saved for the next step back" {
  play(() => {
    ann = joined("ann")
    id = walked_out(ann, new_line(), [-100, -200, -300])
    tab = ann.open_tab("/surveys/{id}")
    tab.click("Turn back at 6 m")
    save_slowly(tab, "300")
    press_keys(tab, "200")
    expect becomes_true(5s, () => prompt(tab)[0] == "Walking back · step 2")
    tab.press("enter")
    expect shown_to(ann, id).steps.map(step => step.back) == [none, some(200), some(300)]
  })
}
