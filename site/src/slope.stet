// A reading as a volunteer enters it, which is a direction and a number. A phone's keypad has no
// minus sign, and a forgotten one is the easiest mistake to make.
import ../../share/profile { largest_reading, Reading }

pub type Direction = rise | fall

// The number in a reading's field. It's negative if a minus has been left in front of it.
pub type TypedNumber = Int
  where -largest_reading <= it <= largest_reading,
    "Enter a whole number of millimeters, from 0 to 5,000."

// A minus and the Fall that it selects mustn't cancel, so either one makes a fall.
pub fn reading(direction: Direction, number: TypedNumber) -> Reading {
  if direction is :fall or number < 0 { -number.abs() } else { number }
}

expect [reading(:rise, 40), reading(:fall, 40), reading(:fall, -40), reading(:rise, -40)]
  == [40, -40, -40, -40]

pub fn in_words(value: Reading) -> Text {
  if value == 0 { return "level ground" }
  "a {if value > 0 { "rise" } else { "fall" }} of {value.abs().with_commas()} mm"
}

// Finds a sign that comes before any digit. What's pasted may have a space or a mark before that.
fn leading_sign(text: Str) -> Char? {
  for c in text.chars {
    if c is '+' | '-' | '−' | '－' { return c }
    if c.is_digit() { break }
  }

  none
}

// For when a direction is chosen afterward, which a sign that was left in would contradict.
pub fn without_sign(text: Str) -> Text {
  (before, after) = text.cut_text("{leading_sign(text) else return text}")
  without_sign("{before}{after else ""}")
}

expect ["+40", " −40", "+-40", "40", "4-0", "+"].map(without_sign)
  == ["40", " 40", "40", "40", "4-0", ""]

fn direction_of(sign: Char) -> Direction {
  if sign == '+' { :rise } else { :fall }
}

// The sign on a key that's pressed by itself. One that's typed over the start of the old text
// begins a new reading, so it's left for the field.
fn sign_key(event: KeyEvent) -> Char? {
  if event.ctrl or event.meta or event.alt { return none }
  if event.selection is some((0, end)) and end > 0 { return none }
  if event.key is "+" | "-" { leading_sign(event.key) } else { none }
}

// Every field for a reading is one of these. A leading sign chooses the direction, and stays in the
// text, so that one by itself is refused and isn't taken for a blank. With `has_sign_keys`, the +
// and - keys type nothing, and call `on.sign_key`, so that they can stand in for Rise and Fall
// buttons.
pub view ReadingInput(
  edit text: Text,
  has_sign_keys: Bool = false,
  on.sign: Direction,
  on.sign_key: Direction,
  ...input,
) {
  <input
    inputmode="numeric"
    autocomplete="off"
    value={edit @text}
    on.keydown={
      if has_sign_keys and sign_key(event) is some(sign) {
        event.prevent_default()
        on.sign_key(direction_of(sign))
      }
    }
    on.input={if leading_sign(value) is some(sign) { on.sign(direction_of(sign)) }}
    ...
  />
}
