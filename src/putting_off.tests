// A repeat that's put off, while steps come and go.
import test_tabs { BrowserTab, css }
import server/scenarios { TestClient, wait }
import ./account { joined }
import ./main { play }
import ./recording { prompt, save }
import ./shore { new_line, walked_out }

with scenarios, test_tabs

fn with_step_4_put_off() -> BrowserTab {
  ann = joined("ann")
  tab = ann.open_tab("/surveys/{walked_out(ann, new_line(), [-100, -200, -300, -400])}")
  tab.click("Turn back at 8 m")
  save(tab, "100")
  tab.click("Repeat it later")
  tab
}

fn insert_before(tab: BrowserTab, number: Int, out: Str) {
  tab.click("Correct step {number}")
  tab.click("Insert a step before it")
  tab.type("Out in millimeters", out)
  tab.click("Save")
}

fn remove(tab: BrowserTab, number: Int) {
  tab.click("Correct step {number}")
  tab.click("Remove this step")
  tab.click("Remove it")
}

test "a repeat stays put off when a step is put in before it, and the new step's is asked for" {
  play(() => {
    tab = with_step_4_put_off()
    insert_before(tab, 4, "350")
    expect prompt(tab)[0] == "Walking back · step 4"
    save(tab, "50")
    expect prompt(tab)[0] == "Please repeat · step 4"
    for size in ["350", "300", "200", "100"] { save(tab, size) }
    expect prompt(tab)[0] == "Please repeat · step 5"
  })
}

test "a repeat stays put off when an earlier step is removed" {
  play(() => {
    tab = with_step_4_put_off()
    remove(tab, 1)
    expect prompt(tab)[0] == "Walking back · step 2"
    for size in ["300", "200"] { save(tab, size) }
    expect prompt(tab)[0] == "Please repeat · step 3"
  })
}
