// Giving a line its zones, and changing or removing them.
import calls { Edit, Seen }
import unicode
import server/backend { Staff, Tx }
import ../share/profile { most_steps }
import ../share/units { Meters, Spacing }
import ../share/zone { most_zones, Outline, Zone }
import ./access
import ./line { Line, Zones }
import ./lines
import ./state { State }

// Returns the new zone's id.
export mutation add(
  staff: Staff,
  edit db: State,
  edit tx: Tx,
  line_id: Text,
  outline: Outline,
) -> Text {
  spec saved = (old db).lines.row(line_id)
  claim succeeds == (saved is some(was) and may_join(outline, was.zones, was.setup.spacing))
  claim if succeeds and saved is some(was) {
    has_gained(old db, db, line_id, was.zones, result, outline)
  }

  on = access.line_to_change(db, staff, line_id)
  id = tx.new_id()
  db.lines.put(line_id, Line { ..on, zones: with_zone(on.zones, id, outline, on.setup.spacing) })
  id
}

export mutation change(
  staff: Staff,
  edit db: State,
  line_id: Text,
  id: Text,
  edited: Edit<Outline>,
) -> Outline {
  spec saved = (old db).lines.row(line_id)
  claim succeeds
    == (saved is some(was)
      and was.zones.first_where(it => it.id == id) is some(before)
      and edited.over(before.outline(was.setup.spacing)) returns typed
      and may_join(typed, was.zones.filter(it => it.id != id), was.setup.spacing))
  claim if succeeds
      and saved is some(was)
      and was.zones.first_where(it => it.id == id) is some(before) {
    result == edited.over(before.outline(was.setup.spacing))
      and has_gained(old db, db, line_id, was.zones.filter(it => it.id != id), id, result)
  }

  on = access.line_to_change(db, staff, line_id)
  outline = edited.over(zone_of(on, id).outline(on.setup.spacing))
  others = on.zones.filter(it => it.id != id)
  db.lines.put(line_id, Line { ..on, zones: with_zone(others, id, outline, on.setup.spacing) })
  outline
}

export mutation remove(staff: Staff, edit db: State, line_id: Text, seen: Seen<Zone>) {
  spec saved = (old db).lines.row(line_id)
  claim succeeds == (saved?.zones.first_where(it => it.id == seen.value.id) == seen.value)
  claim if succeeds and saved is some(was) {
    db.lines.row(line_id) is some(now)
      and now.zones == was.zones.filter(it => it.id != seen.value.id)
      and changes_only_zones(old db, db, line_id)
  }

  on = access.line_to_change(db, staff, line_id)
  seen.check_unchanged(zone_of(on, seen.value.id))
  db.lines.put(line_id, Line { ..on, zones: on.zones.filter(it => it.id != seen.value.id) })
}

fn zone_of(on: Line, id: Str) -> Zone {
  on.zones.first_where(it => it.id == id) else fail calls.not_found("That zone has been removed.")
}

// Returns `others` with one more zone among them, or fails with what's wrong with that zone.
fn with_zone(others: [Zone], id: Str, outline: Outline, spacing: Spacing) -> Zones {
  claim succeeds == may_join(outline, others, spacing)
  claim if succeeds { is_joined(result, others, id, outline, spacing) }

  if others.size >= most_zones {
    fail calls.invalid("A line can have up to {most_zones} zones. Remove one to make room.")
  }

  if others.any(it => unicode.name_key(it.name) == unicode.name_key(outline.name)) {
    fail calls.invalid("This line already has a zone with this name.", field: "name")
  }

  from_pole = pole_at(outline.from, spacing, field: "from")
  to_pole = pole_at(outline.to, spacing, field: "to")
  if to_pole <= from_pole {
    fail calls.invalid("The end has to be farther from the marker than the start.", field: "to")
  }

  (others + [Zone { id, name: outline.name, from_pole, to_pole }]).sorted_by(
    it => (it.from_pole, it.to_pole, unicode.name_key(it.name))
  )
}

fn pole_at(distance: Meters, spacing: Spacing, field: Str) -> Int {
  if not (0 <= distance.units <= most_steps * spacing.units) {
    farthest = meters_to(most_steps, spacing)
    fail calls.invalid("Enter 0 to {farthest} m, which is step {most_steps}.", field: field)
  }

  pole = distance.units / spacing.units
  if distance.units != pole * spacing.units {
    (near, far) = (meters_to(pole, spacing), meters_to(pole + 1, spacing))
    fail calls.invalid("That isn't at a pole. The nearest are at {near} and {far} m.", field: field)
  }

  pole
}

fn meters_to(pole: Int, spacing: Spacing) -> Text { units.in_meters(units.distance(spacing, pole)) }

// ## What the claims go by
// These are written from the rules, and share no code with what they check.

spec fn may_join(outline: Outline, others: [Zone], spacing: Spacing) -> Bool {
  (from, to, step) = (outline.from.units, outline.to.units, spacing.units)
  others.size < 6
    and every it in others { unicode.name_key(it.name) != unicode.name_key(outline.name) }
    and 0 <= from < to <= 500 * step
    and from % step == 0
    and to % step == 0
}

// Whether `all` is just `others` and the outlined zone, in order.
spec fn is_joined(
  all: [Zone],
  others: [Zone],
  id: Str,
  outline: Outline,
  spacing: Spacing,
) -> Bool {
  all.size == others.size + 1
    and every it in others { all.has(it) }
    and any new in all {
      new.id == id
        and new.name == outline.name
        and new.from_pole * spacing.units == outline.from.units
        and new.to_pole * spacing.units == outline.to.units
        and every it in all { it == new or others.has(it) }
    }
    and every i in 1..all.size { not comes_before(all[i], all[i - 1]) }
}

spec fn comes_before(one: Zone, other: Zone) -> Bool {
  if one.from_pole != other.from_pole { return one.from_pole < other.from_pole }
  if one.to_pole != other.to_pole { return one.to_pole < other.to_pole }
  unicode.name_key(one.name) < unicode.name_key(other.name)
}

// Whether a line's zones are now `others` and the outlined one, and that's all that has changed.
spec fn has_gained(
  before: State,
  after: State,
  line_id: Str,
  others: [Zone],
  id: Str,
  outline: Outline,
) -> Bool {
  now = after.lines.row(line_id) else return false
  is_joined(now.zones, others, id, outline, now.setup.spacing)
    and changes_only_zones(before, after, line_id)
}

spec fn changes_only_zones(before: State, after: State, line_id: Str) -> Bool {
  (some(was), some(now)) = (before.lines.row(line_id), after.lines.row(line_id)) else return false
  now == Line { ..was, zones: now.zones } and lines.spares_the_rest(before, after, line_id)
}
