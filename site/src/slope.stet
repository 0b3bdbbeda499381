// A reading as a volunteer enters it, which is a direction and a size. A phone's keypad has no
// minus sign, and a forgotten one is the easiest mistake to make.
import ../../share/profile { largest_reading, Reading }

pub type Direction = rise | fall

// A size as it's typed. If it has a sign, that has chosen the direction.
pub type Millimeters = Int
  where -largest_reading <= it <= largest_reading,
    "Enter a whole number of millimeters, from 0 to 5,000."

pub fn reading(direction: Direction, size: Millimeters) -> Reading {
  if direction is :rise { size } else { -size.abs() }
}

pub fn in_words(value: Reading) -> Text {
  if value == 0 { return "level ground" }
  "a {if value > 0 { "rise" } else { "fall" }} of {value.abs().with_commas()} mm"
}

// Finds a sign that comes before any digit. What's pasted may have a space or a mark before that.
fn leading_sign(text: Str) -> Char? {
  for c in text.chars {
    if c is '+' | '-' | '−' | '－' { return c }
    if c.is_digit() { break }
  }

  none
}

// For when a direction is chosen afterward, which a sign that was left in would contradict.
pub fn without_sign(text: Str) -> Text {
  (before, after) = text.cut_text("{leading_sign(text) else return text}")
  without_sign("{before}{after else ""}")
}

expect ["+40", " −40", "+-40", "40", "4-0", "+"].map(without_sign)
  == ["40", " 40", "40", "40", "4-0", ""]

// Every field for a reading is one of these.
pub view SizeInput(edit text: Text, on.sign: Direction, ...input) {
  <input
    inputmode="numeric"
    autocomplete="off"
    value={edit @text}
    on.input={
      if leading_sign(value) is some(sign) {
        on.sign(if sign == '+' { :rise } else { :fall })
      }
    }
    ...
  />
}
