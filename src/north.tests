// A line with two zones and five surveys from 2026, of which July's is short and September's is
// bad.
import server/scenarios { TestClient }
import ../share/profile { Step }
import ./account { joined }
import ./shore { accept, accepted, correct, handed_in, new_line, new_zone }

// Ann walked them all. The rest are ids.
pub data North { ann: TestClient, id: Text, jun: Text, jul: Text, aug: Text, sep: Text, oct: Text }

pub fn zoned_line() -> Text {
  id = new_line()
  _ = new_zone(id, "Berm", 4, 12)
  _ = new_zone(id, "Dune", 0, 4)
  id
}

// They're all accepted.
pub fn five_surveys() -> North {
  (ann, id) = (joined("ann"), zoned_line())
  (jun, jul, aug, sep) = up_to_september(ann, id)
  accept(sep)
  oct = accepted(ann, id, [-100, -100, -100, -100, -100, -50], on: "2026-10-10")
  North { ann, id, jun, jul, aug, sep, oct }
}

// September's is only handed in.
pub fn up_to_september(ann: TestClient, id: Str) -> (Text, Text, Text, Text) {
  jun = accepted(ann, id, [-100, -100, -100, -100, -100, -100], on: "2026-06-10")
  jul = accepted(ann, id, [-100, -150], on: "2026-07-10")
  aug = handed_in(ann, id, [-100, -200, -100, 100, -100, -100], on: "2026-08-10")
  correct(ann, aug, 1, Step { out: -260, back: 200, repeat: -200 })
  accept(aug)
  (jun, jul, aug, handed_in(ann, id, [-150, -150, -150, -150, -150, -150], on: "2026-09-10"))
}
