// A fixed line that runs from a marker toward the sea, as it's saved.
import unicode
import server/store
import ../share/units { Spacing, Tolerance }
import ../share/zone { most_zones, Zone }

pub type Name = Text
  where not it.is_blank() and it.char_count() <= 60, "Enter a name of up to 60 characters."

pub type Directions = Text where it.char_count() <= 2_000, "Keep this to 2,000 characters."

// What a scientist decides about a line. `directions` says how to find the marker, and which way to
// walk from it.
pub data Setup {
  beach: Name,
  name: Name,
  directions: Directions = "",
  spacing: Spacing = 2,
  tolerance: Tolerance = 20,
}

// They're kept in the order that they're listed in.
pub type Zones = List<Zone> where it.size <= most_zones

pub data Line { setup: Setup, is_retired: Bool = false, zones: Zones = [] }

// Two lines have the same key if their names differ only in case, or in the spaces around them.
pub fn Setup.name_key(self) -> (Text, Text) { (unicode.name_key(@beach), unicode.name_key(@name)) }

pub data Indexes { name: store.Index<(Text, Text)> }

pub Indexes is store.Indexes<Text, Line> {
  fn add_keys(edit self, _id: Text, line: Line) { @name.add_unique(line.setup.name_key()) }
}
