// A sign that's typed or pasted with a reading.
import test_tabs { BrowserTab, css }
import server/scenarios { TestClient }
import ../share/profile { Reading, Step }
import ./account { joined }
import ./main { play }
import ./screens { heights, insert_before, reading_field }
import ./shore { handed_in, new_line, shown_to, walked_out }

with scenarios, test_tabs

test "a correction that's typed with a sign is saved with that sign" {
  play(() => {
    ann = joined("ann")
    id = handed_in(ann, new_line(), [-100, -5, -300])
    tab = ann.open_tab("/surveys/{id}")
    tab.click("Correct step 2")
    expect tab.value("Out: rise or fall") == "fall"
    tab.type("Out in millimeters", "+8")
    tab.click("Save")
    expect heights(tab) == ["−100", "−92", "−392"]
    expect tab.texts(css(".readings .status"))[1] == "Agrees" and tab.is_visible("Awaiting review")

    tab.click("Correct step 2")
    expect tab.value("Out: rise or fall") == "rise"
    tab.type("Out in millimeters", "-8")
    tab.click("Save")
    expect heights(tab) == ["−100", "−108", "−408"]

    tab.click("Correct step 2")
    tab.type("Repeat in millimeters", "+32")
    tab.type("Back in millimeters", "-7")
    tab.click("Save")
    insert_before(tab, 2, "+40")
    expect shown_to(ann, id).steps[1..3]
      == [Step { out: 40 }, Step { out: -8, back: -7, repeat: 32 }]
  })
}

test "a reading that's pasted into the panel has its own sign, unless a direction is then pressed" {
  play(() => {
    ann = joined("ann")
    id = walked_out(ann, new_line(), [])
    tab = ann.open_tab("/surveys/{id}")
    for (chosen, text) in [("Fall", "+40"), ("Rise", "-40"), ("Rise", "−40"), ("Rise", "40")] {
      tab.click(chosen)
      tab.paste(reading_field, text)
      tab.click("Save the reading")
    }

    tab.paste(reading_field, "+40")
    tab.click("Fall")
    tab.click("Save the reading")
    expect shown_to(ann, id).steps.map(step => step.out) == [40, -40, -40, 40, -40]
  })
}

// Each field for a reading.
type Field = panel | out | back | repeat | missed_out | missed_back | missed_repeat

// One of those, open on a survey that has one step.
data OpenField { tab: BrowserTab, ann: TestClient, id: Text, field: Field }

table label(field: Field) -> Str {
  :panel                    => "Reading"
  :out or :missed_out       => "Out"
  :back or :missed_back     => "Back"
  :repeat or :missed_repeat => "Repeat"
}

fn open_field(ann: TestClient, tab: BrowserTab, line_id: Str, field: Field) -> OpenField {
  id = walked_out(ann, line_id, [-100])
  tab.visit("/surveys/{id}")
  if field is not :panel { tab.click("Correct step 1") }
  if field is :missed_out | :missed_back | :missed_repeat {
    tab.click("Insert a step before it")
    tab.type("Out in millimeters", "1")
  }

  OpenField { tab, ann, id, field }
}

fn OpenField.enter(self, text: Str, is_pasted: Bool) {
  target = "{label(@field)} in millimeters"
  @tab.type(target, "")
  if is_pasted { @tab.paste(target, text) } else { @tab.type(target, text) }
}

fn OpenField.choose(self, is_rise: Bool) {
  if @field is :panel {
    @tab.click(if is_rise { "Rise" } else { "Fall" })
  } else {
    @tab.type("{label(@field)}: rise or fall", if is_rise { "rise" } else { "fall" })
  }
}

fn OpenField.shows_rise(self) -> Bool {
  if @field is :panel {
    return @tab.texts(css(".directions [aria-pressed='true']")) == ["Rise"]
  }

  @tab.value("{label(@field)}: rise or fall") == "rise"
}

// Presses Save, and returns the survey's steps.
fn OpenField.save(self) -> List<Step> {
  @tab.click(if @field is :panel { "Save the reading" } else { "Save" })
  shown_to(@ann, @id).steps
}

fn steps_with(field: Field, reading: Reading) -> List<Step> {
  first = Step { out: -100 }
  match field {
    :panel => [first, Step { out: reading }]
    :out => [Step { out: reading }]
    :back => [Step { ..first, back: reading }]
    :repeat => [Step { ..first, repeat: reading }]
    :missed_out => [Step { out: reading }, first]
    :missed_back => [Step { out: -1, back: reading }, first]
    :missed_repeat => [Step { out: -1, repeat: reading }, first]
  }
}

test "in every field, the last sign or choice is the direction that's shown and saved" {
  set_time_limit(3m)
  play(() => {
    (ann, north) = (joined("ann"), new_line(spacing: 1.5, tolerance: 30))
    (tab, field) = (ann.open_tab("/"), Field.all[each(0..Field.all.size)])
    is_pasted = each(false, true)

    // What's pasted can bring a space or an unseen mark, and some keyboards have a wide minus.
    for sign in ["", "+", "-", "−", " +", "\u{200e}+", "\u{200e}－"] {
      for (first_is_rise, changes_mind) in [(true, false), (false, false), (true, true)] {
        at = open_field(ann, tab, north, field)
        at.choose(first_is_rise)
        at.enter("{sign}40", is_pasted)
        var is_rise = if sign.is_empty() { first_is_rise } else { sign.ends_with("+") }
        expect at.shows_rise() == is_rise
        if changes_mind {
          is_rise = not is_rise
          at.choose(is_rise)
        }

        expect at.shows_rise() == is_rise
        expect at.save() == steps_with(field, if is_rise { 40 } else { -40 })
      }
    }
  })
}

test "in every field, a sign doesn't get anything saved that isn't a reading" {
  set_time_limit(3m)
  play(() => {
    ann = joined("ann")
    at = open_field(ann, ann.open_tab("/"), new_line(), Field.all[each(0..Field.all.size)])
    is_pasted = each(false, true)
    for sign in ["+", "-", "−"] {
      for rest in ["5001", "12.5", ""] {
        at.enter("{sign}{rest}", is_pasted)
        expect at.save() == [Step { out: -100 }] and at.tab.count(css(".field-error")) == 1
      }
    }
  })
}

test "a reload doesn't bring a reading back with another direction" {
  play(() => {
    ann = joined("ann")
    at = open_field(ann, ann.open_tab("/"), new_line(), :panel)
    sign = each("", "+")
    at.enter("{sign}40", each(false, true))
    at.tab.reload()
    if sign.is_empty() {
      expect at.save() == steps_with(:panel, -40)
    } else {
      expect at.tab.value(reading_field) == "" and at.tab.has_text(css("body"), "You had typed")
    }
  })
}

test "a sign key in the panel takes away an old sign, and the refusal that was shown with it" {
  play(() => {
    ann = joined("ann")
    at = open_field(ann, ann.open_tab("/"), new_line(), :panel)
    at.enter("+5001", true)
    expect at.save().size == 1 and at.tab.count(css(".field-error")) == 1
    at.tab.press_in(reading_field, "-")
    expect at.tab.value(reading_field) == "5001" and not at.shows_rise()
    expect at.tab.count(css(".field-error")) == 0
  })
}
