// A reading that's begun while another is being saved.
import test_tabs { BrowserTab, css }
import server/scenarios { TestClient, becomes_true, wait }
import ../share/profile { Step }
import ./account { joined }
import ./main { play }
import ./screens { figures, prompt, reading_field, save }
import ./shore { correct, new_line, shown_to, walked_out }

with scenarios, test_tabs

// Enters a reading whose reply comes 3 seconds late.
fn save_slowly(tab: BrowserTab, size: Str) {
  tab.set_network(:late_reply(3s))
  tab.type(reading_field, size)
  tab.press("enter")
}

// Adds to what's in the field.
fn press_keys(tab: BrowserTab, keys: Str) {
  for key in keys.chars { tab.press_in(reading_field, "{key}") }
}

test "a reading that's typed ahead doesn't become the last one's repeat" {
  play(() => {
    ann = joined("ann")
    id = walked_out(ann, new_line(), [-100, -200, -300])
    tab = ann.open_tab("/surveys/{id}")
    tab.click("Turn back at 6 m")
    save_slowly(tab, "100")
    press_keys(tab, "200")
    expect becomes_true(5s, () => prompt(tab)[0] == "Please repeat · step 3")
    for _ in 0..2 {
      tab.press("enter")
      wait(1s)
    }

    expect shown_to(ann, id).steps[1..] == [Step { out: -200 }, Step { out: -300, back: 100 }]
    expect tab.has_text(css(".field-error"), "type its reading afresh")
    save(tab, "300")
    expect shown_to(ann, id).steps[2].repeat == -300 and figures(tab)[2] == "−600 mm"
  })
}

test "a reading that's typed ahead is saved for the next step back" {
  play(() => {
    ann = joined("ann")
    id = walked_out(ann, new_line(), [-100, -200, -300])
    tab = ann.open_tab("/surveys/{id}")
    tab.click("Turn back at 6 m")
    save_slowly(tab, "300")
    press_keys(tab, "200")
    expect becomes_true(5s, () => prompt(tab)[0] == "Walking back · step 2")
    tab.press("enter")
    expect shown_to(ann, id).steps.map(step => step.back) == [none, some(200), some(300)]
  })
}

// What's being saved, and what the panel asks for after it.
type Sequel =
  | out_then_out
  | back_then_back
  | back_then_its_repeat
  | back_then_a_later_back
  | back_then_a_put_off_repeat
  | repeat_then_back
  | repeat_then_repeat

// Takes a survey of three steps to the first of the two, and returns the size to save there.
fn lead_up(tab: BrowserTab, ann: TestClient, id: Str, sequel: Sequel) -> Text {
  if sequel is :out_then_out { return "400" }
  if sequel is :back_then_a_later_back { correct(ann, id, 1, Step { out: -200, back: 200 }) }
  if sequel is :repeat_then_repeat { correct(ann, id, 1, Step { out: -200, back: 900 }) }
  tab.reload()
  tab.click("Turn back at 4.5 m")
  if sequel is :back_then_its_repeat { return "100" }
  if sequel is :back_then_back | :back_then_a_later_back { return "300" }
  save(tab, "100")
  if sequel is :repeat_then_back | :repeat_then_repeat { return "300" }
  tab.click("Repeat it later")
  save(tab, "200")
  "100"
}

// How much of the next reading is entered before the reply comes.
type Head = whole | first_digit | sign | too_much | pressed_direction

test "a reading that's begun during a save is saved for the next step of that walk, or not at all" {
  set_time_limit(3m)
  play(() => {
    ann = joined("ann")
    id = walked_out(ann, new_line(spacing: 1.5, tolerance: 30), [-100, -200, -300])
    tab = ann.open_tab("/surveys/{id}")
    (sequel, head) = (Sequel.all[each(0..Sequel.all.size)], Head.all[each(0..Head.all.size)])
    size = lead_up(tab, ann, id, sequel)

    // The next reading goes the other way from the one that's being saved.
    is_rise = tab.texts(css(".directions [aria-pressed='true']")) == ["Fall"]
    sign = if is_rise { "+" } else { "-" }
    (early, late) = match head {
      :whole => ("{sign}77", "")
      :first_digit => ("{sign}7", "7")
      :sign => (sign, "77")
      :too_much => ("{sign}779", "")
      :pressed_direction => ("77", "")
    }

    save_slowly(tab, size)
    if head is :pressed_direction {
      tab.click(if is_rise { "Rise" } else { "Fall" })
    }

    press_keys(tab, early)
    wait(5s)
    var expected = shown_to(ann, id).steps
    press_keys(tab, late)
    if head is :too_much { tab.press("backspace") }
    for _ in 0..2 {
      tab.press("enter")
      wait(1s)
    }

    match sequel {
      :out_then_out => expected.push(Step { out: 77 })
      :back_then_back => expected[1].back = -77
      else => expect tab.has_text(css(".field-error"), "type its reading afresh")
    }

    expect shown_to(ann, id).steps == expected

    // Whatever is asked for now can be typed.
    save(tab, "5")
    expect shown_to(ann, id).steps != expected
  })
}

test "a reading that's typed ahead doesn't take the place of one that the form dropped" {
  play(() => {
    ann = joined("ann")
    id = walked_out(ann, new_line(), [])
    tab = ann.open_tab("/surveys/{id}")
    save_slowly(tab, "100")
    press_keys(tab, "200")
    if each(true, false) { tab.press("enter") } else { tab.click("Save the reading") }
    press_keys(tab, each("300", ""))
    wait(5s)
    tab.press_in(reading_field, "enter")
    expect shown_to(ann, id).steps == [Step { out: -100 }]
    expect tab.has_text(css("body"), "didn't take what you typed: “200”")

    wait(1s)
    save(tab, "200")
    expect shown_to(ann, id).steps == [Step { out: -100 }, Step { out: -200 }]
  })
}

test "if a save fails, what was begun meanwhile doesn't change that reading" {
  set_time_limit(2m)
  play(() => {
    ann = joined("ann")
    id = walked_out(ann, new_line(), [])
    tab = ann.open_tab("/surveys/{id}")
    tab.set_network(:offline)
    save(tab, "100")
    how = each("keys", "press", "paste")
    match how {
      "keys" => press_keys(tab, "+200")
      "press" => tab.click("Rise")
      else => {
        tab.press("ctrl+a")
        tab.paste(reading_field, "+200")
      }
    }

    wait(2m)
    tab.set_network(:ok)

    // The first press may be stopped, to say that some keys were missed.
    for _ in 0..2 {
      wait(10s)
      tab.click("Save the reading")
    }

    expect shown_to(ann, id).steps.map(step => step.out) == if how == "paste" { [] } else { [-100] }
  })
}
