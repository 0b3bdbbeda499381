// A reading as a volunteer enters it, which is a direction and a size. A phone's keypad has no
// minus sign, and a forgotten one is the easiest mistake to make.
import ../../share/profile { largest_reading, Reading }

pub type Direction = rise | fall

pub type Millimeters = Int
  where 0 <= it <= largest_reading, "Enter a whole number of millimeters, from 0 to 5,000."

pub fn reading(direction: Direction, size: Millimeters) -> Reading {
  if direction is :rise { size } else { -size }
}

pub fn in_words(value: Reading) -> Text {
  if value == 0 { return "level ground" }
  "a {if value > 0 { "rise" } else { "fall" }} of {value.abs().with_commas()} mm"
}
