// A repeat that's put off, while steps come and go.
import test_tabs { BrowserTab, css }
import server/scenarios { TestClient, wait }
import ../share/profile { Step }
import ./account { joined }
import ./corrections { StepChange }
import ./main { play }
import ./screens { insert_before, prompt, remove, save }
import ./shore { new_line, seen_by, walked_out }

with scenarios, test_tabs

fn with_step_4_put_off() -> BrowserTab {
  ann = joined("ann")
  tab = ann.open_tab("/surveys/{walked_out(ann, new_line(), [-100, -200, -300, -400])}")
  tab.click("Turn back at 8 m")
  save(tab, "100")
  tab.click("Repeat it later")
  tab
}

test "a repeat stays put off when a step is put in before it, and the new step's is asked for" {
  play(() => {
    tab = with_step_4_put_off()
    tab.set_network(each(:ok, :late_reply(3s), :lost_reply(1)))
    always(
      () => not tab.is_visible("Please repeat · step 5"),
      () => {
        insert_before(tab, 4, "350")
        wait(10s)
      },
    )

    expect prompt(tab)[0] == "Walking back · step 4"
    save(tab, "50")
    expect prompt(tab)[0] == "Please repeat · step 4"
    for size in ["350", "300", "200", "100"] { save(tab, size) }
    expect prompt(tab)[0] == "Please repeat · step 5"
  })
}

test "a repeat stays put off when an earlier step is removed" {
  play(() => {
    tab = with_step_4_put_off()
    remove(tab, 1)
    expect prompt(tab)[0] == "Walking back · step 2"
    for size in ["300", "200"] { save(tab, size) }
    expect prompt(tab)[0] == "Please repeat · step 3"
  })
}

test "a repeat stays put off through a change of the notes, but not once its screen is left" {
  play(() => {
    ann = joined("ann")
    tab = ann.open_tab("/surveys/{walked_out(ann, new_line(), [-100, -200, -300])}")
    tab.click("Turn back at 6 m")
    save(tab, "100")
    tab.click("Repeat it later")
    tab.click("Date and notes")
    tab.type("Notes", "Fog")
    tab.click("Save")
    expect tab.is_visible("Fog") and prompt(tab)[0] == "Walking back · step 2"

    if each(true, false) {
      tab.reload()
    } else {
      tab.click("Field guide")
      tab.back()
    }

    expect prompt(tab)[0] == "Please repeat · step 3"
    tab.click("Repeat it later")
    expect prompt(tab)[0] == "Walking back · step 2"
  })
}

// A step in a model of the walk back, where a repeat that's put off is marked on the step itself.
// Every step is −100 out, so the page can't tell two of them apart by their readings.
type Modeled = not_walked | to_repeat | put_off | settled

// The index of the step that should be asked about.
fn due(model: [Modeled]) -> Int? {
  model.find_last_where(it => it is :not_walked | :to_repeat)
    else try model.find_last_where(it => it is :put_off)
}

type Position = Int where 0 <= it < 5

type Move =
  | agree
  | disagree
  | put_off
  | insert(Position)
  | insert_disagreeing(Position)
  | remove(Position)
  | settle_and_upset(Position)
  | walk_on
  | insert_elsewhere(Position)
  | remove_elsewhere(Position)

type Moves = List<Move> where it.size <= 10

fn correct_back(tab: BrowserTab, number: Int, back: Str) {
  tab.click("Correct step {number}")
  tab.type("Back in millimeters", back)
  tab.type("Repeat in millimeters", "")
  tab.click("Save")
}

// Makes a move on the page and in the model, unless it isn't possible now.
fn make(move: Move, edit model: List<Modeled>, tab: BrowserTab, ann: TestClient, id: Str) {
  next = due(model) else return
  match move {
    :agree => {
      save(tab, "100")
      model[next] = :settled
    }
    :disagree if model[next] is :not_walked => {
      save(tab, "900")
      model[next] = :to_repeat
    }
    :put_off if model[next] is :to_repeat and model.has(:not_walked) => {
      tab.click("Repeat it later")
      model[next] = :put_off
    }
    :insert(at) if at < model.size => {
      insert_before(tab, at + 1, "100")
      model.insert(at, :not_walked)
    }
    :insert_disagreeing(at) if at < model.size => {
      insert_before(tab, at + 1, "100", back: "900")
      model.insert(at, :to_repeat)
    }
    :remove(at) if at < model.size and model.size > 1 => {
      remove(tab, at + 1)
      _ = model.remove(at)
    }
    :settle_and_upset(at) if at < model.size => {
      for back in ["100", "900"] { correct_back(tab, at + 1, back) }
      model[at] = :to_repeat
    }
    :walk_on => {
      tab.click("Add steps at the sea end")
      save(tab, "100")
      model.push(:not_walked)
      tab.click("Turn back at {model.size} m")
    }
    :insert_elsewhere(at) if at < model.size => {
      change_elsewhere(ann, id, at, :insert_before(Step { out: -100, back: 900 }), edit model)
      model.insert(at, :to_repeat)
    }
    :remove_elsewhere(at) if at < model.size and model.size > 1 => {
      change_elsewhere(ann, id, at, :remove, edit model)
      _ = model.remove(at)
    }
    else => {}
  }
}

// The page can't know which steps have moved, so it asks for every repeat again.
fn change_elsewhere(
  ann: TestClient,
  id: Str,
  index: Int,
  change: StepChange,
  edit model: List<Modeled>,
) {
  ann.send(Server.corrections.change_step(seen_by(ann, id), index, change))
  for edit step in model {
    if step is :put_off { step = :to_repeat }
  }
}

fn expect_prompts(moves: [Move]) {
  ann = joined("ann")
  id = walked_out(ann, new_line(spacing: 1, tolerance: 30), [-100, -100, -100, -100])
  tab = ann.open_tab("/surveys/{id}")
  tab.click("Turn back at 4 m")
  var model = List.filled(4, Modeled.not_walked)
  for move in moves {
    make(move, edit model, tab, ann, id)
    wait(2s)
    next = due(model) else break
    leg = if model[next] is :not_walked { "Walking back" } else { "Please repeat" }
    expect prompt(tab)[0] == "{leg} · step {next + 1}"

    // The next press would be stopped once.
    if move is :insert_elsewhere(_) | :remove_elsewhere(_) { break }
  }
}

test "whatever is done on the way back, just the repeats that were put off wait" (moves: Moves) {
  set_time_limit(3m)
  play(() => expect_prompts([:disagree, :put_off] + moves))
}

test "a change at any step leaves two repeats put off, and no others" {
  set_time_limit(3m)
  at: Position = each(0, 1, 2, 3)
  change: Move = each(
    :insert(at),
    :insert_disagreeing(at),
    :remove(at),
    :settle_and_upset(at),
    :insert_elsewhere(at),
    :remove_elsewhere(at),
  )
  before: List<Move> = [:disagree, :put_off, :disagree, :put_off]
  after: List<Move> = [:disagree, :put_off, :walk_on, :agree, :disagree, :agree, :agree]
  play(() => expect_prompts(before + [change] + after))
}
