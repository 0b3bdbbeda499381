// The first screen, which has every line, by its beach.
import icons { Icon }
import locale
import unicode
import ../../src/account
import ../../src/lines { ListedLine }
import ../../src/log { Entry }
import ./layout { Shell }
import ./words { ProgressBadge }

view HomeScreen() at "/" in Shell {
  live all_lines = await Server.lines.list()
  live to_do = await Server.log.to_do()
  live is_scientist = await Server.account.is_scientist()

  <title>"Lines"</title>
  <header>
    <hgroup>
      <h1>"Lines"</h1>
      <p>"Each one runs from a fixed marker toward the sea."</p>
    </hgroup>
    if @is_scientist {
      <a class="button primary" href="/new-line"><Icon name={icons.plus}/>"Set up a line"</a>
    }
  </header>
  <ToDoList title="Pick up where you left off" entries={@to_do.to_finish}/>
  <ToDoList title="Waiting for your review" entries={@to_do.to_review}/>
  if @all_lines.is_empty() {
    <p class="empty">"No lines yet. Once a scientist has set one up, anyone can survey it."</p>
  }
  for beach, on_beach in by_beach(@all_lines) key beach {
    <section>
      <h2>{on_beach[0].setup.beach}</h2>
      <ul class="line-cards">
        for listed in on_beach { <LineCard listed={listed}/> }
      </ul>
    </section>
  }
}

view ToDoList(title: Str, entries: [Entry]) {
  if entries.is_empty() { return }

  <div class="card to-do">
    <h2>{title}</h2>
    <ul class="list">
      for entry in entries {
        <li>
          <div>
            <a class="covering" href="/surveys/{entry.id}">"{entry.line}, {entry.beach}"</a>
            <small>
              "{locale.date(entry.day)} · {words.meters(entry.length)} · {entry.volunteer}"
            </small>
          </div>
          <ProgressBadge progress={entry.progress}/>
        </li>
      }
    </ul>
  </div>
}

fn by_beach(all_lines: [ListedLine]) -> Map<Text, List<ListedLine>> {
  var beaches = Map<Text, List<ListedLine>>()
  for listed in all_lines {
    beaches.get_or_insert(unicode.name_key(listed.setup.beach), []).push(listed)
  }

  beaches
}

view LineCard(listed: ListedLine) {
  <li class="card line-card">
    <h3><a href="/lines/{listed.id}">{listed.setup.name}</a></h3>
    <p class="muted">"{words.distance(listed.setup.spacing, 1)} steps"</p>
  </li>
}
