// A named part of a line, such as its dune, whose sand is followed by itself.
import fields
import ./profile { most_steps, Step }
import ./units { Meters, Spacing }

pub const most_zones = 6

pub type ZoneName = Text
  where not it.is_blank() and it.char_count() <= 30, "Enter a name of up to 30 characters."

// Its ends are poles, which are counted from 0 at the marker.
pub data Zone { key id: Text, name: ZoneName, from_pole: Int, to_pole: Int }
  where 0 <= from_pole < to_pole <= most_steps

pub Zone is fields.Fields

pub fn Zone.step_count(self) -> Int { @to_pole - @from_pole }

pub fn Zone.is_covered_by(self, steps: [Step]) -> Bool { steps.size >= @to_pole }

// A zone as a scientist gives it, in meters from the marker.
pub data Outline { name: ZoneName, from: Meters, to: Meters }

pub fn Zone.outline(self, spacing: Spacing) -> Outline {
  claim result.name == @name
  claim result.from.units == @from_pole * spacing.units
  claim result.to.units == @to_pole * spacing.units

  Outline {
    name: @name,
    from: Meters.units(spacing.units * @from_pole),
    to: Meters.units(spacing.units * @to_pole),
  }
}
