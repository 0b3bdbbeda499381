// A volunteer records a survey through the page.
import test_tabs { BrowserTab, css }
import server/scenarios { becomes_true, kill, start, wait }
import ../share/profile { Step }
import ./account { joined, signed_in }
import ./corrections { StepChange }
import ./main { play }
import ./screens { insert_before, prompt, reading_field, remove, save }
import ./shore { enter, new_line, seen_by, set_tolerance, shown_to, walked_out }

with scenarios, test_tabs

test "a volunteer walks out and back, repeats a step, and hands the survey in" {
  play(() => {
    (ann, _) = (joined("ann"), new_line(spacing: 1.5))
    tab = ann.open_tab("/")
    tab.click("North")
    tab.click("Start a survey")
    tab.click("Begin at the marker")
    expect tab.is_visible("Survey of Mar 1, 2027")
    expect prompt(tab) == ["Walking out · step 1", "From 0 m to 1.5 m"]

    tab.click("Rise")
    save(tab, "40")
    tab.click("Fall")
    save(tab, "300")
    save(tab, "75")
    expect tab.is_visible("Saved a fall of 75 mm for step 3.") and tab.is_focused(reading_field)
    tab.click("Turn back at 4.5 m")
    expect prompt(tab) == ["Walking back · step 3", "From 4.5 m to 3 m"]

    save(tab, "95")
    save(tab, "200")
    expect tab.is_visible("Saved a rise of 200 mm for step 2.")
    expect prompt(tab) == ["Please repeat · step 2", "From 1.5 m to 3 m"]
    expect tab.has_text(css(".prompt"), "are 100 mm apart, and this survey allows 20 mm")
    save(tab, "204")
    expect tab.is_visible("Saved a fall of 204 mm for step 2.")
    save(tab, "-38")  // A typed sign chooses the direction.
    tab.click("Hand it in")
    expect tab.is_visible("Awaiting review") and not tab.is_visible("Save the reading")
    expect shown_to(ann, tab.address().cut_last('/').1 else "").steps == [
      Step { out: 40, back: -38 },
      Step { out: -300, back: 200, repeat: -204 },
      Step { out: -75, back: 95 },
    ]
  })
}

test "every screen goes by the tolerance that a survey began with, whatever its line's is now" {
  play(() => {
    (ann, north) = (joined("ann"), new_line(tolerance: 50))
    id = walked_out(ann, north, [-100, -200])
    set_tolerance(north, each(5, 500))
    tab = ann.open_tab("/surveys/{id}")
    expect tab.has_text(css("main"), "Out and back should cancel to within 50 mm.")

    tab.click("Turn back at 4 m")
    save(tab, "250")
    expect prompt(tab)[0] == "Walking back · step 1"
    save(tab, "151")
    expect prompt(tab)[0] == "Please repeat · step 1"
    expect tab.has_text(css(".prompt"), "are 51 mm apart, and this survey allows 50 mm")
    expect tab.texts(css(".readings .status")) == ["Needs a repeat", "Agrees"]
    expect tab.count(css(".chart .step")) == 1 and tab.count(css(".step.needs_repeat")) == 1
    expect tab.texts(css(".legend span:has(.swatch)")) == ["Agrees", "Needs a repeat"]

    save(tab, "50")  // This is just within the tolerance of the outward reading.
    expect tab.texts(css(".readings .status")) == ["Repeated", "Agrees"]
    tab.click("Hand it in")
    office = signed_in("admin").open_tab("/surveys/{id}", browser: "office")
    expect office.texts(css(".findings li"))[1..]
      == ["1 step was repeated.", "The closing error is +151 mm, so the heights may have drifted."]
  })
}

test "a repeat that's put off is asked for again at the marker" {
  play(() => {
    ann = joined("ann")
    tab = ann.open_tab("/surveys/{walked_out(ann, new_line(), [-10, -20])}")
    tab.click("Turn back at 4 m")
    save(tab, "90")
    tab.click("Repeat it later")
    save(tab, "10")
    expect prompt(tab) == ["Please repeat · step 2", "From 2 m to 4 m"]
    expect tab.is_visible("Needs a repeat")
    expect not tab.is_visible("Hand it in") and not tab.is_visible("Repeat it later")
  })
}

test "level ground is saved as 0, out and back" {
  play(() => {
    ann = joined("ann")
    id = walked_out(ann, new_line(), [])
    tab = ann.open_tab("/surveys/{id}")
    tab.click("Rise")
    for text in ["40", "0"] { save(tab, text) }
    expect tab.is_visible("Saved level ground for step 2.")

    tab.click("Turn back at 4 m")
    save(tab, "0")
    tab.click("Fall")
    save(tab, "40")
    expect shown_to(ann, id).steps == [Step { out: 40, back: -40 }, Step { out: 0, back: 0 }]
  })
}

test "after 500 steps no more can be walked or put in, and the volunteer can turn back" {
  set_time_limit(3m)
  play(() => {
    ann = joined("ann")
    id = walked_out(ann, new_line(), List.filled(499, -10))
    tab = ann.open_tab("/surveys/{id}")
    save(tab, "10")
    expect tab.is_visible("That's as far as a survey can go")

    insert_before(tab, 1, "7")
    expect tab.has_text(css("dialog"), "A survey can't have more than 500 steps.")
    expect shown_to(ann, id).steps == List.filled(500, Step { out: -10 })
    tab.click("Cancel")
    tab.click("Turn back here")
    expect prompt(tab) == ["Walking back · step 500", "From 1000 m to 998 m"]
  })
}

test "a reading that can't be right is explained, and one that's unsaved stops a turn" {
  play(() => {
    ann = joined("ann")
    id = walked_out(ann, new_line(), [-10])
    tab = ann.open_tab("/surveys/{id}")
    save(tab, "5001")
    expect tab.is_visible("Enter a whole number of millimeters, from 0 to 5,000.")
    save(tab, "12.5")
    expect tab.is_visible("Enter a whole number.")
    expect tab.is_disabled("Turn back at 2 m") and shown_to(ann, id).steps.size == 1
  })
}

test "on a phone, the reading is in large figures" {
  play(() => {
    ann = joined("ann")
    tab = ann.open_tab("/surveys/{walked_out(ann, new_line(), [])}")
    tab.resize(360, 800)
    expect tab.bounding_box(reading_field).height >= 40.0
      and not tab.overflows_horizontally(css("html"))
  })
}

test "only a sign that's typed by itself changes a reading's direction" {
  play(() => {
    ann = joined("ann")
    id = walked_out(ann, new_line(), [])
    tab = ann.open_tab("/surveys/{id}")
    (chosen, sign, held) =
      (each("Rise", "Fall"), each("+", "-"), each("", "ctrl+", "meta+", "alt+"))
    tab.click(chosen)
    tab.press_in(reading_field, "{held}{sign}")
    save(tab, "40")
    is_rise = if held.is_empty() { sign == "+" } else { chosen == "Rise" }
    expect shown_to(ann, id).steps == [Step { out: if is_rise { 40 } else { -40 } }]
  })
}

test "a reading is saved once, whatever the network does" {
  play(() => {
    ann = joined("ann")
    id = walked_out(ann, new_line(), [-10])
    tab = ann.open_tab("/surveys/{id}")
    tab.set_network(each(:lost_request(1), :lost_reply(1), :repeat(5s)))
    save(tab, "55")
    wait(45s)
    expect shown_to(ann, id).steps == [Step { out: -10 }, Step { out: -55 }]
    expect tab.value(reading_field) == "" and prompt(tab)[0] == "Walking out · step 3"
    tab.set_network(:ok)
    save(tab, "60")
    expect shown_to(ann, id).steps.map(step => step.out) == [-10, -55, -60]
  })
}

test "a reading that's typed with no signal stays, and is saved when that's back" {
  play(() => {
    ann = joined("ann")
    id = walked_out(ann, new_line(), [-10])
    tab = ann.open_tab("/surveys/{id}")
    tab.set_network(:offline)
    save(tab, "55")
    wait(2m)
    expect tab.value(reading_field) == "55" and shown_to(ann, id).steps.size == 1
    tab.set_network(:ok)
    tab.click("Save the reading")
    expect shown_to(ann, id).steps == [Step { out: -10 }, Step { out: -55 }]
  })
}

test "a reading doesn't slip to the next step when another device has saved this one" {
  play(() => {
    ann = joined("ann")
    id = walked_out(ann, new_line(), [-10])
    tab = ann.open_tab("/surveys/{id}")
    tab.type(reading_field, "55")
    enter(ann, id, [-54])
    expect becomes_true(2s, () => prompt(tab)[0] == "Walking out · step 3")
    wait(1s)
    tab.click("Save the reading")
    expect tab.has_text(css("body"), "has changed since")
    expect shown_to(ann, id).steps == [Step { out: -10 }, Step { out: -54 }]
  })
}

test "a reading that's typed for the way back doesn't become a new step at the sea end" {
  play(() => {
    ann = joined("ann")
    id = walked_out(ann, new_line(), [-10])
    tab = ann.open_tab("/surveys/{id}")
    tab.click("Turn back at 2 m")
    tab.type(reading_field, "12")
    tab.click("Add steps at the sea end")
    tab.click("Save the reading")
    expect shown_to(ann, id).steps == [Step { out: -10 }]

    expect tab.has_text(css(".field-error"), "type its reading afresh")
      and tab.value(reading_field) == "12"
    save(tab, "25")
    expect shown_to(ann, id).steps == [Step { out: -10 }, Step { out: -25 }]
  })
}

// What can happen between typing a reading and saving it.
type Interruption =
  | add_steps
  | correct_slightly
  | correct_greatly
  | insert_step
  | remove_step
  | change_notes
  | other_device_records
  | save_goes_unanswered

test "whatever interrupts it, a reading is saved for the step that it was typed for, or not at all" {
  set_time_limit(3m)
  play(() => {
    ann = joined("ann")
    id = walked_out(ann, new_line(), [-10, -20, -30, -40])
    tab = ann.open_tab("/surveys/{id}")
    tab.click("Turn back at 8 m")
    save(tab, "40")
    tab.type(reading_field, "31")

    interruption = Interruption.all[each(0..Interruption.all.size)]
    match interruption {
      :add_steps => tab.click("Add steps at the sea end")
      :correct_slightly | :correct_greatly => {
        tab.click("Correct it")
        tab.type("Back in millimeters", if interruption is :correct_slightly { "41" } else { "90" })
        tab.click("Save")
      }
      :insert_step => insert_before(tab, 1, "7")
      :remove_step => remove(tab, 1)
      :change_notes => {
        tab.click("Date and notes")
        tab.type("Notes", "Fog")
        tab.click("Save")
      }
      :other_device_records => enter(ann, id, [29])
      :save_goes_unanswered => {
        tab.set_network(:lost_reply(1_000))
        tab.click("Save the reading")
        wait(2m)
        tab.set_network(:ok)
      }
    }

    wait(1m)
    var expected = shown_to(ann, id).steps
    is_still_asked = prompt(tab)[0] == "Walking back · step 3"
    expect is_still_asked == (interruption is :correct_slightly | :change_notes)
    if is_still_asked { expected[2].back = 31 }
    for _ in 0..3 {
      tab.click("Save the reading")
      wait(1s)
    }

    expect shown_to(ann, id).steps == expected
  })
}

test "a repeat that's typed isn't saved for another step that has taken its step's number" {
  play(() => {
    ann = joined("ann")
    id = walked_out(ann, new_line(), [-10, -20, -30])
    tab = ann.open_tab("/surveys/{id}")
    tab.click("Turn back at 6 m")
    save(tab, "300")
    tab.click("Repeat it later")
    save(tab, "200")
    tab.type(reading_field, "21")
    ann.send(Server.corrections.change_step(seen_by(ann, id), 0, :remove))
    for _ in 0..3 {
      wait(2s)
      expect prompt(tab)[0] == "Please repeat · step 2"
      tab.click("Save the reading")
      expect shown_to(ann, id).steps.all(step => step.repeat is none)
    }
  })
}

test "however the steps are renumbered, a typed reading is saved for its own step or for none" {
  set_time_limit(3m)
  play(() => {
    ann = joined("ann")
    id = walked_out(ann, new_line(), [-10, -20, -30])
    tab = ann.open_tab("/surveys/{id}")
    tab.click("Turn back at 6 m")

    // It's for the step that fell by 20, and is typed either after the last save or during it.
    if each(false, true) { tab.set_network(:late_reply(3s)) }
    save(tab, "30")
    tab.type(reading_field, "21")

    // These come so close together that the page may see only what they add up to.
    ann.send(Server.corrections.change_step(seen_by(ann, id), each(0, 1, 2), :remove))
    missed: StepChange = :insert_before(Step { out: -7 })
    if each(none, some(0), some(1)) is some(index) {
      ann.send(Server.corrections.change_step(seen_by(ann, id), index, missed))
    }

    for _ in 0..3 {
      wait(5s)
      tab.click("Save the reading")
    }

    expect shown_to(ann, id).steps.all(step => step.back != 21 or step.out == -20)
  })
}

test "a survey goes on from where it was, after a restart and on a later day" {
  play(() => {
    ann = joined("ann")
    id = walked_out(ann, new_line(), [-10])
    tab = ann.open_tab("/surveys/{id}")
    tab.click("Turn back at 2 m")
    tab.close()
    kill()
    start([])
    wait(30h)

    later = ann.open_tab("/")
    later.click("North, Tern Bay")
    expect later.is_visible("Survey of Mar 1, 2027") and prompt(later)[0] == "Walking back · step 1"
    later.click("Add steps at the sea end")
    expect prompt(later) == ["Walking out · step 2", "From 2 m to 4 m"]
  })
}

test "random clicks and typing, from a survey's screen, don't make the page panic or hang" {
  set_time_limit(3m)
  play(() => {
    ann = joined("ann")
    tab = ann.open_tab("/surveys/{walked_out(ann, new_line(), [-10, -200, 30])}")
    tab.run_random_steps(80)
  })
}
