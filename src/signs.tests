// A sign that's typed or pasted with a reading.
import test_tabs { BrowserTab, css }
import server/scenarios
import ../share/profile { Step }
import ./account { joined }
import ./main { play }
import ./shore { handed_in, new_line, shown_to, walked_out }

with scenarios, test_tabs

const field = "Reading in millimeters"

fn heights(tab: BrowserTab) -> List<Text> { tab.texts(css(".readings b")) }

test "a correction that's typed with a sign is saved with that sign" {
  play(() => {
    ann = joined("ann")
    id = handed_in(ann, new_line(), [-100, -5, -300])
    tab = ann.open_tab("/surveys/{id}")
    tab.click("Correct step 2")
    expect tab.value("Out: rise or fall") == "fall"
    tab.type("Out in millimeters", "+8")
    tab.click("Save")
    expect heights(tab) == ["−100", "−92", "−392"]
    expect tab.texts(css(".readings .status"))[1] == "Agrees" and tab.is_visible("Awaiting review")

    tab.click("Correct step 2")
    expect tab.value("Out: rise or fall") == "rise"
    tab.type("Out in millimeters", "-8")
    tab.click("Save")
    expect heights(tab) == ["−100", "−108", "−408"]

    tab.click("Correct step 2")
    tab.type("Repeat in millimeters", "+32")
    tab.type("Back in millimeters", "-7")
    tab.click("Save")
    tab.click("Correct step 2")
    tab.click("Insert a step before it")
    tab.type("Out in millimeters", "+40")
    tab.click("Save")
    expect shown_to(ann, id).steps[1..3]
      == [Step { out: 40 }, Step { out: -8, back: -7, repeat: 32 }]
  })
}

test "a reading that's pasted into the panel has its own sign, unless a direction is then pressed" {
  play(() => {
    ann = joined("ann")
    id = walked_out(ann, new_line(), [])
    tab = ann.open_tab("/surveys/{id}")
    for (chosen, text) in [("Fall", "+40"), ("Rise", "-40"), ("Rise", "−40"), ("Rise", "40")] {
      tab.click(chosen)
      tab.paste(field, text)
      tab.click("Save the reading")
    }

    tab.paste(field, "+40")
    tab.click("Fall")
    tab.click("Save the reading")
    expect shown_to(ann, id).steps.map(step => step.out) == [40, -40, -40, 40, -40]
  })
}
