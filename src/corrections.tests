import test_tabs { BrowserTab, css }
import server/scenarios { TestClient, becomes_true, wait }
import ./account { joined, signed_in }
import ./main { play }
import ./screens { heights, insert_before, prompt, remove, save, table_rows }
import ./shore {
  correct, enter, every_correction, handed_in, new_line, redating, seen_by, shown_to, walked_out,
}

with scenarios

test "a correction moves every height beyond it, and the survey stays handed in" with test_tabs {
  play(() => {
    ann = joined("ann")
    tab = ann.open_tab("/surveys/{handed_in(ann, new_line(), [100, -300, -50])}")
    tab.click("Correct step 2")
    expect tab.value("Out: rise or fall") == "fall" and tab.value("Out in millimeters") == "300"
    expect tab.value("Back: rise or fall") == "rise" and tab.value("Repeat in millimeters") == ""
    tab.type("Out in millimeters", "310")
    tab.click("Save")
    expect heights(tab) == ["+100", "−210", "−260"]
    expect tab.is_visible("Awaiting review") and not tab.is_visible("Save")
  })
}

test "correcting one reading keeps the step's others, each with its direction" with test_tabs {
  play(() => {
    (ann, sign) = (joined("ann"), each(1, -1))
    id = handed_in(ann, new_line(spacing: 1.5), [-10, -20])
    correct(ann, id, 1, Step { out: sign * 300, back: sign * -200, repeat: sign * 205 })
    tab = ann.open_tab("/surveys/{id}")
    tab.click("Correct step 2")
    expect tab.is_visible("From 1.5 m to 3 m")
    tab.type("Back in millimeters", "210")
    tab.click("Save")
    expect shown_to(ann, id).steps == [
      Step { out: -10, back: 10 },
      Step { out: sign * 300, back: sign * -210, repeat: sign * 205 },
    ]
  })
}

test "a correction that breaks the agreement brings the survey back for a repeat" with test_tabs {
  play(() => {
    ann = joined("ann")
    tab = ann.open_tab("/surveys/{handed_in(ann, new_line(), [100, -300])}")
    tab.click("Correct step 1")
    tab.type("Out in millimeters", "")
    tab.click("Save")
    expect tab.is_visible("Enter the outward reading.")
    tab.type("Out in millimeters", "100")
    tab.type("Out: rise or fall", "fall")
    tab.click("Save")
    expect tab.is_visible("Please repeat · step 1") and not tab.is_visible("Awaiting review")
  })
}

test "the reading that was just saved can be corrected on the spot" with test_tabs {
  play(() => {
    ann = joined("ann")
    tab = ann.open_tab("/surveys/{walked_out(ann, new_line(), [-10])}")
    save(tab, "55")
    tab.click("Correct it")
    tab.type("Out: rise or fall", "rise")
    tab.click("Save")
    expect tab.is_visible("Saved a rise of 55 mm for step 2.")
    expect heights(tab) == ["−10", "+45"]
    save(tab, "5")
    expect heights(tab) == ["−10", "+45", "+40"]
  })
}

test "putting in a missed step doesn't make another look like the one just saved" with test_tabs {
  play(() => {
    ann = joined("ann")
    tab = ann.open_tab("/surveys/{walked_out(ann, new_line(), [-10])}")
    save(tab, "55")
    insert_before(tab, 1, "7")
    expect not tab.is_visible("Saved a fall of 10 mm for step 2.")
    save(tab, "60")
    expect tab.is_visible("Saved a fall of 60 mm for step 4.")
  })
}

test "however the steps are renumbered, the panel shows the reading just saved or none"
    with test_tabs {
  set_time_limit(3m)
  play(() => {
    ann = joined("ann")
    id = walked_out(ann, new_line(), [-10, -20, -30])
    tab = ann.open_tab("/surveys/{id}")
    if each(false, true) { tab.click("Turn back at 6 m") }
    save(tab, "35")

    for _ in 0..2 {
      change: StepChange = each(:insert_before(Step { out: 7, back: -7 }), :remove)
      ann.send(Server.corrections.change_step(seen_by(ann, id), each(0, 1), change))
      wait(2s)
      expect tab.texts(css(".last-saved")).all(text => text.contains(" of 35 mm "))
    }
  })
}

test "a dialog that closed when its step was removed doesn't open on a later one" with test_tabs {
  play(() => {
    ann = joined("ann")
    id = walked_out(ann, new_line(), [-10])
    tab = ann.open_tab("/surveys/{id}")
    save(tab, "55")
    tab.click(each("Correct it", "Correct step 2"))
    ann.send(Server.corrections.change_step(seen_by(ann, id), 1, :remove))
    expect becomes_true(2s, () => tab.count(css("dialog")) == 0)
    enter(ann, id, [-60])
    wait(2s)
    expect heights(tab) == ["−10", "−70"] and tab.count(css("dialog")) == 0
  })
}

test "a volunteer puts in a step that they missed, and removes another" with test_tabs {
  play(() => {
    ann = joined("ann")
    tab = ann.open_tab("/surveys/{handed_in(ann, new_line(), [100, -300])}")
    tab.click("Correct step 2")
    tab.click("Insert a step before it")
    expect tab.value("Back in millimeters") == ""
    tab.type("Out in millimeters", "7")
    tab.click("Save")
    remove(tab, 1)
    expect table_rows(tab, ".readings") == [
      "1 | 2 | Hidden |  |  |  | Hidden | Not walked back | ",
      "2 | 4 | −300 | +300 | 0 |  | −307 | Agrees | ",
    ]

    save(tab, "7")
    expect table_rows(tab, ".readings")[0] == "1 | 2 | −7 | +7 | 0 |  | −7 | Agrees | "
  })
}

test "removing a survey's only step takes it back from the scientists, to the marker"
    with test_tabs {
  play(() => {
    ann = joined("ann")
    tab = ann.open_tab("/surveys/{handed_in(ann, new_line(), [-100])}", browser: "ann")
    office = signed_in("admin").open_tab("/")
    expect office.texts(css(".to-do h2, .to-do small"))
      == ["Waiting for your review", "Mar 1, 2027 · 2 m · ann"]

    remove(tab, 1)
    expect tab.count(css("dialog")) == 0 and prompt(tab)[0] == "Walking out · step 1"
    expect tab.is_visible("No readings yet.")
    expect becomes_true(2s, () => office.count(css(".to-do")) == 0)
  })
}

test "a correction whose step has moved isn't saved, however often Save is pressed" with test_tabs {
  play(() => {
    ann = joined("ann")
    id = handed_in(ann, new_line(), [-100, -200, 300])
    tab = ann.open_tab("/surveys/{id}")
    tab.click("Correct step 2")
    tab.type("Out in millimeters", "205")
    ann.send(Server.corrections.change_step(seen_by(ann, id), 0, :remove))
    expect becomes_true(2s, () => heights(tab).size == 2)
    for _ in 0..3 {
      wait(2s)
      tab.click("Save")
      expect shown_to(ann, id).steps.map(step => step.out) == [-200, 300]
      expect tab.has_text(css("dialog"), "has changed since")
    }

    tab.click("Cancel")
    tab.click("Correct step 1")
    tab.type("Out in millimeters", "205")
    tab.click("Save")
    expect heights(tab) == ["−205", "+95"]
  })
}

// What another device does to a survey's readings while a correction is open.
type Meanwhile =
  | remove
  | insert
  | remove_and_insert
  | remove_two
  | correct
  | correct_and_undo
  | record

fn happen(ann: TestClient, id: Str, meanwhile: Meanwhile) {
  (first, other) = (copy shown_to(ann, id).steps[0], Step { out: 7 })
  changes: List<StepChange> = match meanwhile {
    :remove => [:remove]
    :insert => [:insert_before(other)]
    :remove_and_insert => [:remove, :insert_before(other)]
    :remove_two => [:remove, :remove]
    :correct => [:replace(other)]
    :correct_and_undo => [:replace(other), :replace(first)]
    :record => return enter(ann, id, [10])
  }

  for change in changes {
    ann.send(Server.corrections.change_step(seen_by(ann, id), 0, change))
    wait(1s)
  }
}

fn send(tab: BrowserTab, action: Str) {
  if action != "Remove this step" { return tab.click("Save") }
  tab.click(action)
  tab.click("Remove it")
}

test "however the readings change under an open correction, it's never saved, and says why"
    with test_tabs {
  set_time_limit(3m)
  play(() => {
    ann = joined("ann")
    id = walked_out(ann, new_line(spacing: 1.5, tolerance: 30), [-10, -20, 30])
    tab = ann.open_tab("/surveys/{id}")
    tab.click("Turn back at 4.5 m")
    save(tab, "-30")
    save(tab, "+20")

    (opener, action) = each(
      ("Correct step 2", "Save"),
      ("Correct it", "Save"),
      ("Correct step 2", "Insert a step before it"),
      ("Correct step 2", "Remove this step"),
    )
    tab.click(opener)
    if action == "Insert a step before it" { tab.click(action) }
    tab.type("Out in millimeters", "25")

    // Readings that are changed and put back unseen are no different from those that were shown.
    meanwhile = Meanwhile.all[each(0..Meanwhile.all.size)]
    if meanwhile is not :correct_and_undo and each(false, true) {
      tab.set_network(:late_request(5s))
      send(tab, action)
    }

    happen(ann, id, meanwhile)
    expected = shown_to(ann, id).steps
    for _ in 0..3 {
      wait(6s)
      send(tab, action)
    }

    expect shown_to(ann, id).steps == expected
    expect tab.has_text(css("dialog"), "has changed since")
      and tab.has_text(css("dialog"), "type it again")
  })
}

test "a volunteer isn't told that a survey has changed when it's their own correction"
    with test_tabs {
  play(() => {
    ann = joined("ann")
    tab = ann.open_tab("/surveys/{handed_in(ann, new_line(), [-100, -200])}")
    tab.click("Correct step 2")
    tab.type("Out in millimeters", "205")
    tab.set_network(each(:ok, :late_reply(3s), :lost_reply(1)))
    always(
      () => not tab.has_text(css("body"), "has changed since"),
      () => {
        send(tab, each("Save", "Remove this step"))
        wait(10s)
      },
    )

    expect tab.count(css("dialog")) == 0 and not tab.is_visible("−300")
  })
}

test "a change of the date stops an open correction only once" with test_tabs {
  play(() => {
    ann = joined("ann")
    id = handed_in(ann, new_line(), [-100])
    tab = ann.open_tab("/surveys/{id}")
    tab.click("Correct step 1")
    tab.type("Out in millimeters", "105")
    _ = ann.send(redating(ann, id))
    for expected in [-100, -105] {
      wait(2s)
      tab.click("Save")
      expect shown_to(ann, id).steps[0].out == expected
    }
  })
}

test "a volunteer changes the date and the notes, and then discards the survey" with test_tabs {
  play(() => {
    ann = joined("ann")
    id = handed_in(ann, new_line(), [100])
    tab = ann.open_tab("/surveys/{id}")
    tab.click("Date and notes")
    tab.type("Date", "2027-04-01")
    tab.type("Notes", "Spring tide")
    tab.click("Save")
    expect tab.is_visible("That day hasn't come yet.")
    tab.type("Date", "2027-02-20")
    tab.click("Save")
    expect tab.is_visible("Survey of Feb 20, 2027") and tab.is_visible("Spring tide")

    tab.click("Discard")
    tab.click("Discard it")
    expect tab.address().starts_with("/lines/")
    expect ann.send(Server.surveys.one(id)) fails e and e.kind is :not_found
  })
}

test "nobody else can correct a survey, not even a scientist" with test_tabs {
  play(() => {
    (ann, bo, sue) = (joined("ann"), joined("bo"), signed_in("admin"))
    id = handed_in(ann, new_line(), [100])
    for call in every_correction(ann, id) {
      expect bo.send(call) fails e and e.kind is :not_found
      expect sue.send(call) fails e and e.kind is :forbidden
    }

    expect bo.send(redating(ann, id)) fails e and e.kind is :not_found
    expect sue.send(redating(ann, id)) fails e and e.kind is :forbidden
    tab = sue.open_tab("/surveys/{id}")
    expect tab.is_visible("Readings")
    expect not tab.is_visible(each("Correct step 1", "Date and notes", "Discard"))
  })
}

test "a step that isn't there can't be corrected" {
  play(() => {
    ann = joined("ann")
    id = handed_in(ann, new_line(), [100])
    removing = Server.corrections.change_step(seen_by(ann, id), each(-1, 1), :remove)
    expect ann.send(removing) fails e and e.message == "This survey has no such step."
  })
}
