import test_tabs { BrowserTab, css }
import server/scenarios { anonymous }
import ./account { joined, signed_in }
import ./history
import ./main { play }

with scenarios

fn set_up_by_form(tab: BrowserTab, beach: Str, name: Str, spacing: Str = "2") {
  tab.visit("/new-line")
  tab.type("Beach", beach)
  tab.type("Name of the line", name)
  tab.type("Step length (m)", spacing)
  tab.click("Set up the line")
}

test "a scientist sets up lines, and a volunteer sees them by beach and name" with test_tabs {
  play(() => {
    (office, ann) = (signed_in("admin").open_tab("/"), joined("ann").open_tab("/", browser: "ann"))
    expect office.is_visible("Set up a line") and not ann.is_visible("Set up a line")
    expect ann.has_text(css(".empty"), "No lines yet")

    set_up_by_form(office, "Tern Bay", "South")
    set_up_by_form(office, "Gull Spit", "Pier")
    set_up_by_form(office, "tern bay", "North", spacing: "1.5")
    ann.reload()
    expect ann.texts(css("main h2")) == ["Gull Spit", "tern bay"]
    expect ann.texts(css(".line-card h3")) == ["Pier", "North", "South"]
  })
}

test "a line with a taken name or an impossible step length is refused" with test_tabs {
  play(() => {
    office = signed_in("admin").open_tab("/")
    set_up_by_form(office, "Tern Bay", "North")
    set_up_by_form(office, "tern bay ", "NORTH")
    expect office.is_visible("That beach already has a line with this name.")
    set_up_by_form(office, "Tern Bay", "South", spacing: "0")
    expect office.is_visible("Enter a step length from 0.25 to 20 meters.")
  })
}

test "a volunteer can't set up a line, and a visitor can't see one" {
  play(() => {
    adding = Server.lines.add(Setup { beach: "Tern Bay", name: "North" })
    expect joined("ann").send(adding) fails e and e.kind is :forbidden
    expect anonymous().send(Server.history.overview()) fails e and e.kind is :signed_out
  })
}
