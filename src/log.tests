import test_tabs { css }
import server/scenarios { becomes_true, wait }
import ./account { joined, signed_in }
import ./main { play }
import ./screens { table_rows }
import ./shore { accepted, handed_in, new_line, walked_out }

with scenarios, test_tabs

test "the log has the accepted surveys and a volunteer's own, and all of them for a scientist" {
  play(() => {
    (ann, bo, north, pier) = (joined("ann"), joined("bo"), new_line(), new_line("Pier", 1.5))
    _ = walked_out(ann, pier, [-1, -1, -1], on: "2027-02-10")
    _ = accepted(bo, north, [-1, -1], on: "2027-01-05")
    _ = handed_in(bo, north, [-1], on: "2027-02-20")
    (anns, accepted_one, bos) = (
      "Feb 10, 2027 | Tern Bay | Pier | ann | 4.5 m | Walking out",
      "Jan 5, 2027 | Tern Bay | North | bo | 4 m | Accepted",
      "Feb 20, 2027 | Tern Bay | North | bo | 2 m | Awaiting review",
    )
    expect table_rows(ann.open_tab("/surveys", browser: "ann"), ".log") == [anns, accepted_one]
    expect table_rows(signed_in("admin").open_tab("/surveys"), ".log") == [bos, anns, accepted_one]
  })
}

test "a search of the log finds a line's surveys, newest first, and lasts through a reload" {
  play(() => {
    (ann, pier) = (joined("ann"), new_line("Pier"))
    _ = accepted(ann, new_line(), [-100], on: "2026-06-10")
    _ = handed_in(ann, pier, [-100], on: "2026-07-10")
    _ = accepted(ann, pier, [-100], on: "2026-08-10")
    tab = ann.open_tab("/surveys")
    tab.type(css("input[type=search]"), "pier")
    wait(1s)

    found: List<Text> = [
      "Aug 10, 2026 | Tern Bay | Pier | ann | 2 m | Accepted",
      "Jul 10, 2026 | Tern Bay | Pier | ann | 2 m | Awaiting review",
    ]
    expect table_rows(tab, ".log") == found
    tab.reload()
    expect table_rows(tab, ".log") == found
  })
}

test "the first screen has what's waiting on each person, and follows changes" {
  play(() => {
    (ann, north) = (joined("ann"), new_line())
    office = signed_in("admin").open_tab("/")
    expect office.count(css(".to-do")) == 0
    _ = walked_out(ann, north, [-1], on: "2027-02-10")
    _ = accepted(ann, north, [-1], on: "2027-01-05")
    _ = handed_in(ann, north, [-1, -1], on: "2027-02-20")

    expect becomes_true(2s, () => office.count(css(".to-do li")) == 1)
    expect office.texts(css(".to-do h2, .to-do small"))
      == ["Waiting for your review", "Feb 20, 2027 · 4 m · ann"]
    expect ann.open_tab("/", browser: "ann").texts(css(".to-do h2, .to-do small"))
      == ["Pick up where you left off", "Feb 10, 2027 · 2 m · ann"]
  })
}

test "an empty log says what to do" {
  play(() => {
    expect joined("ann")
      .open_tab("/surveys")
      .is_visible("No surveys yet. Choose a line to start one.")
  })
}
