// How surveys and their steps are put into words.
import locale
import ../../share/profile { Check }
import ../../share/units { Spacing }
import ../../share/zone { Zone }
import ../../src/sand_change { Change }
import ../../src/survey { Progress }

pub fn meters(length: Int) -> Text { "{units.in_meters(length)} m" }

// The distance from the marker after a number of steps, as in "12.5 m".
pub fn distance(spacing: Spacing, step_count: Int) -> Text {
  meters(units.distance(spacing, step_count))
}

// Where a zone is, as in "4 to 12 m".
pub fn extent(zone: Zone, spacing: Spacing) -> Text {
  "{units.in_meters(units.distance(spacing, zone.from_pole))} to {distance(spacing, zone.to_pole)}"
}

pub fn millimeters(height: Int) -> Text { "{units.signed_millimeters(height)} mm" }

// For a distance that wasn't measured, such as where two profiles cross.
pub fn rough_meters(length: Int) -> Text { "{(F64(length) / 1000.0).to_fixed(1)} m" }

// Each square meter between two profiles is a cubic meter of sand for each meter of shore.
pub fn sand(amount: Int) -> Text { "{units.in_square_meters(amount)} m³/m" }

pub view SandChange(amount: Int) {
  <span class="sand-change" class.gain={amount > 0} class.loss={amount < 0}>
    {units.signed(amount, sand(amount))}
  </span>
}

// Its parts stay whole when it wraps.
pub view ChangeInShort(change: Change) {
  <SandChange amount={change.amount}/>
  " " <span class="unbroken">"since {locale.date(change.earlier_day)},"</span>
  " " <span class="unbroken">"over {meters(change.length)}"</span>
}

pub table progress_label(progress: Progress) -> Str {
  :walking_out   => "Walking out"
  :walking_back  => "Walking back"
  :needs_repeats => "Needs a repeat"
  :ready         => "Ready to hand in"
  :sent_back     => "Sent back"
  :handed_in     => "Awaiting review"
  :accepted      => "Accepted"
  :set_aside     => "Set aside"
}

table progress_tone(progress: Progress) -> Literal {
  :walking_out or :walking_back or :ready    => ""
  :needs_repeats or :sent_back or :set_aside => "warning"
  :handed_in                                 => "primary"
  :accepted                                  => "success"
}

pub view ProgressBadge(progress: Progress) {
  <span class="badge {progress_tone(progress)}">{progress_label(progress)}</span>
}

pub table check_label(check: Check) -> Str {
  :unchecked    => "Not walked back"
  :agrees       => "Agrees"
  :needs_repeat => "Needs a repeat"
  :repeated     => "Repeated"
}
