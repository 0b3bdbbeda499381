import test_tabs { BrowserTab, css }
import server/scenarios { anonymous, wait }
import ./account { joined, signed_in }
import ./corrections
import ./history
import ./log
import ./main { play }
import ./shore { enter, new_line, seen_by, set_tolerance, shown_to, walked_out }

with scenarios

fn set_up_by_form(tab: BrowserTab, beach: Str, name: Str, spacing: Str = "2") {
  tab.visit("/new-line")
  tab.type("Beach", beach)
  tab.type("Name of the line", name)
  tab.type("Step length (m)", spacing)
  tab.click("Set up the line")
}

test "a scientist sets up lines, and a volunteer sees them by beach and name" with test_tabs {
  play(() => {
    (office, ann) = (signed_in("admin").open_tab("/"), joined("ann").open_tab("/", browser: "ann"))
    expect office.is_visible("Set up a line") and not ann.is_visible("Set up a line")
    expect ann.has_text(css(".empty"), "No lines yet")

    set_up_by_form(office, "Tern Bay", "South")
    set_up_by_form(office, "Gull Spit", "Pier")
    set_up_by_form(office, "tern bay", "North", spacing: "1.5")
    ann.reload()
    expect ann.texts(css("main h2")) == ["Gull Spit", "tern bay"]
    expect ann.texts(css(".line-card h3")) == ["Pier", "North", "South"]
  })
}

test "a line with a taken name or an impossible step length is refused" with test_tabs {
  play(() => {
    office = signed_in("admin").open_tab("/")
    set_up_by_form(office, "Tern Bay", "North")
    set_up_by_form(office, "tern bay ", "NORTH")
    expect office.is_visible("That beach already has a line with this name.")
    set_up_by_form(office, "Tern Bay", "South", spacing: "0")
    expect office.is_visible("Enter a step length from 0.25 to 20 meters.")
  })
}

test "only a scientist can set up or change a line, and a visitor can't see one" with test_tabs {
  play(() => {
    (ann, north) = (joined("ann"), new_line())
    line = ann.send(Server.lines.one(north))
    renamed = Setup { ..line.setup, name: "Mine" }
    expect ann.send(Server.lines.add(renamed)) fails e and e.kind is :forbidden
    expect ann.send(Server.lines.change(north, Edit.of(line.setup, renamed))) fails e
      and e.kind is :forbidden
    expect ann.send(Server.lines.set_retired(north, true)) fails e and e.kind is :forbidden
    expect ann.send(Server.lines.delete(Seen.of(line))) fails e and e.kind is :forbidden
    expect anonymous().send(Server.history.overview()) fails e and e.kind is :signed_out

    tab = ann.open_tab(each("/new-line", "/lines/{north}/edit"))
    expect tab.is_visible("Only a scientist can set up or change a line.")
  })
}

test "readings that are typed in later get the step length that their sheet was printed with" {
  play(() => {
    (admin, ann, north) = (signed_in("admin"), joined("ann"), new_line(spacing: 2))
    printed = ann.send(Server.lines.one(north)).setup
    longer = Setup { ..printed, spacing: 5, name: each("North", "Far north") }
    expect admin.send(Server.lines.change(north, Edit.of(printed, longer))) fails e
      and e.message.contains("For another length, set up a new line.")
    expect ann.send(Server.lines.one(north)).setup == printed

    set_tolerance(north, 30)
    id = walked_out(ann, north, [-10, -20, -30, -40, -50])
    expect shown_to(ann, id).tolerance == 30
    expect ann.send(Server.log.all()).map(entry => entry.length) == [10_000]
  })
}

test "a line's edit screen only shows its step length, and a survey keeps its tolerance"
    with test_tabs {
  play(() => {
    (ann, north) = (joined("ann"), new_line(spacing: 1.5))
    office = signed_in("admin").open_tab("/lines/{north}")
    office.click("Edit")
    expect office.texts(css(".fixed > *"))
      == ["Step length", "1.5 m", "This is fixed. For another length, set up a new line."]
    expect not office.is_visible("Step length (m)")

    office.type("Tolerance (mm)", "10")
    started = walked_out(ann, north, [])
    office.click("Save")
    expect office.is_visible("Steps of 1.5 m, checked to within 10 mm")
    expect shown_to(ann, started).tolerance == 20
    expect shown_to(ann, walked_out(ann, north, [])).tolerance == 10
  })
}

test "a retired line takes no new surveys, but one that was started can go on" with test_tabs {
  play(() => {
    (ann, north) = (joined("ann"), new_line())
    started = walked_out(ann, north, [-10])
    tab = ann.open_tab("/lines/{north}", browser: "ann")
    tab.click("Start a survey")
    office = signed_in("admin").open_tab("/lines/{north}/edit")
    office.click("Retire the line")
    wait(2s)
    tab.click("Begin at the marker")
    expect tab.has_text(css("dialog"), "This line has been retired")
    enter(ann, started, [-20])

    office.click("Put it back in use")
    expect shown_to(ann, walked_out(ann, north, [-5])).steps.size == 1
  })
}

test "a line can only be deleted while it has no surveys" with test_tabs {
  play(() => {
    (ann, north) = (joined("ann"), new_line())
    started = walked_out(ann, north, [])
    office = signed_in("admin").open_tab("/lines/{north}/edit")
    office.click("Delete the line")
    office.click("Delete it")
    expect office.has_text(css("body"), "This line has surveys, so it can't be deleted.")

    ann.send(Server.corrections.discard(seen_by(ann, started)))
    office.click("Delete the line")
    office.click("Delete it")
    expect office.address() == "/" and office.has_text(css(".empty"), "No lines yet")
    expect walked_out(ann, north, []) fails e and e.message.starts_with("There's no such line.")

    set_up_by_form(office, "Tern Bay", "North", spacing: "5")
    expect office.is_visible("Steps of 5 m, checked to within 20 mm")
  })
}

test "a retired line stays so when it's changed, and isn't then deleted from an old screen" {
  play(() => {
    (admin, north) = (signed_in("admin"), new_line())
    admin.send(Server.lines.set_retired(north, true))
    seen = Seen.of(admin.send(Server.lines.one(north)))
    set_tolerance(north, 35)
    expect admin.send(Server.lines.delete(seen)) fails e and e.message.contains("changed")
    now = admin.send(Server.lines.one(north))
    expect now.is_retired and now.setup.tolerance == 35
  })
}

test "a volunteer finds the guide, and a field sheet with the line's own distances" with test_tabs {
  play(() => {
    tab = joined("ann").open_tab("/lines/{new_line(spacing: 1.5)}")
    tab.click("Field sheet")
    tab.type("Steps", "2")
    expect tab.texts(css("td:nth-child(2)")) == ["0 m and 1.5 m", "1.5 m and 3 m"]
    tab.click("Field guide")
    expect tab.is_visible("How to survey a line")
  })
}

test "a field sheet opens with 25 rows, and has no more than a survey can" with test_tabs {
  play(() => {
    tab = joined("ann").open_tab("/lines/{new_line()}/sheet")
    expect tab.count(css("tbody tr")) == 25
    tab.type("Steps", "501")
    between = tab.texts(css("td:nth-child(2)"))
    expect between.size == 500 and between.last() == "998 m and 1000 m"
  })
}
