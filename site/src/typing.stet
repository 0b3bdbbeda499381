// Which place the text in the panel's field was typed for. One field serves every place, to keep a
// phone's keypad open. So its text can outlast its place, as when a correction calls for a repeat.
//
// Text is for the place that was asked for when it was begun, unless it was typed ahead, during a
// save. The form holds those keys, and enters them once the next place is showing, whichever that
// is. But they're only good for the next step of the same walk.
import ../../share/profile { Slot }
import ./moved_steps { Place }
import ./slope { Direction, ReadingInput }

// This lasts from the start of a save until the volunteer's first edit after it. So all that's
// entered meanwhile is what the form held, which should be `key_count` characters.
data Ahead { next: Place?, key_count: Int = 0 }

pub helper typing_at(asked: Place) {
  var typed_for: Place? = asked  // This is none if the text can't be saved for any place.
  var ahead: Ahead? = none
  pub var is_saving = false

  pub fn is_for(place: Place) -> Bool { @typed_for == place }

  pub fn begin_save() {
    (@is_saving, @ahead) = (true, Ahead { next: next_of_same_walk(asked) })
  }

  pub fn end_save() { @is_saving = false }

  // An edit after the save is made with the new place showing, so it isn't typed ahead.
  pub fn stop_typing_ahead() {
    if not @is_saving { @ahead = none }
  }

  pub fn count_held_key(event: KeyEvent) {
    if event.ctrl or event.meta or event.alt { return }
    if edit @ahead is some(ahead) {
      if event.key.char_count() == 1 { ahead.key_count += 1 }
      if event.key == "Backspace" and ahead.key_count > 0 { ahead.key_count -= 1 }
    }
  }

  // The field now has `text`, of which `added` is new.
  pub fn decide_place(text: Str, added: Str) {
    if @ahead is some(ahead) {
      // If Save was pressed again, the form dropped the keys before that, and the rest are for some
      // later step.
      @typed_for = if text.char_count() < ahead.key_count { none } else { ahead.next }
    } else if added == text and not text.is_empty() {
      @typed_for = asked  // None of the old text is left.
    }
  }
}

fn next_of_same_walk(place: Place) -> Place? {
  index = match place.slot.leg {
    :out => place.slot.index + 1
    :back => place.slot.index - 1
    :repeat => return none
  }

  Place { ..place, slot: Slot { ..place.slot, index } }
}

// The panel's field, which tells `typing` of each edit. A sign that's typed ahead belongs to the
// next reading, so during a save it's left for the form to hold, like any other key.
pub view PanelInput(
  edit text: Text,
  typing: typing_at,
  on.sign: Direction,
  on.sign_key: Direction,
  ...ReadingInput,
) {
  <ReadingInput
    text={edit @text}
    has_sign_keys={not typing.is_saving}
    on.sign={on.sign(value)}
    on.sign_key={on.sign_key(value)}
    on.keydown={
      typing.stop_typing_ahead()
      typing.count_held_key(event)
    }
    on.beforeinput={typing.stop_typing_ahead()}
    on.paste={typing.stop_typing_ahead()}
    on.input={typing.decide_place(@text, event.text)}
    ...
  />
}
