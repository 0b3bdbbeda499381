// How the sand in one zone has changed over time.
import time
import ../share/sand
import ../share/units { Spacing }
import ../share/zone { Zone }
import ./access { Opened }
import ./sand_change { Change }

// How much more sand a survey found in the zone than the first that covered it did. It's none if
// the survey is too short.
pub data Figure { survey_id: Text, day: time.Date, amount: Int? }

// There's a figure for each survey that counts, with the earliest first. The two changes are those
// of the latest that covers the zone, and are none unless two cover it.
pub data ZoneHistory {
  zone: Zone,
  figures: List<Figure>,
  since_first: Change?,
  since_previous: Change?,
}

// `counting` has the line's surveys that count, with the earliest first.
pub fn of_zone(zone: Zone, counting: [Opened], spacing: Spacing) -> ZoneHistory {
  claim result.is_of(zone, counting, spacing)

  covering = counting.filter(it => zone.is_covered_by(it.survey.steps))
  figures = counting.map(it => Figure {
    survey_id: it.id,
    day: it.survey.details.day,
    amount: if covering.first() is some(first) {
      change(first, it, zone, spacing)?.amount
    } else {
      none
    },
  })

  [.., previous, latest] = covering
    else return ZoneHistory { zone, figures, since_first: none, since_previous: none }
  ZoneHistory {
    zone,
    figures,
    since_first: change(covering[0], latest, zone, spacing),
    since_previous: change(previous, latest, zone, spacing),
  }
}

fn change(earlier: Opened, later: Opened, zone: Zone, spacing: Spacing) -> Change? {
  balance = try sand.in_zone(earlier.survey.steps, later.survey.steps, zone, spacing)
  Change {
    earlier_id: earlier.id,
    earlier_day: earlier.survey.details.day,
    amount: balance.net(),
    length: units.distance(spacing, zone.step_count()),
  }
}

// ## What the claims go by

pub spec fn ZoneHistory.is_of(self, zone: Zone, counting: [Opened], spacing: Spacing) -> Bool {
  covering = counting.filter(it => it.survey.steps.size >= zone.to_pole)
  count = covering.size
  @zone == zone
    and @figures.size == counting.size
    and every i, figure in @figures {
      this = counting[i]
      figure.survey_id == this.id
        and figure.day == this.survey.details.day
        and if this.survey.steps.size < zone.to_pole {
          figure.amount is none
        } else {
          count > 0
            and figure.amount is some(amount)
            and is_net(amount, covering[0], this, zone, spacing)
        }
    }
    and if count < 2 {
      @since_first is none and @since_previous is none
    } else {
      is_change(@since_first, covering[0], covering[count - 1], zone, spacing)
        and is_change(@since_previous, covering[count - 2], covering[count - 1], zone, spacing)
    }
}

spec fn is_change(
  shown: Change?,
  earlier: Opened,
  later: Opened,
  zone: Zone,
  spacing: Spacing,
) -> Bool {
  found = shown else return false
  found.earlier_id == earlier.id
    and found.earlier_day == earlier.survey.details.day
    and found.length == spacing.units * 10 * (zone.to_pole - zone.from_pole)
    and is_net(found.amount, earlier, later, zone, spacing)
}

spec fn is_net(amount: Int, earlier: Opened, later: Opened, zone: Zone, spacing: Spacing) -> Bool {
  sand.in_zone(earlier.survey.steps, later.survey.steps, zone, spacing) is some(balance)
    and amount == balance.gained - balance.lost
}
