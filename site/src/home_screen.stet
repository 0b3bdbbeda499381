// The first screen, which has every line, by its beach.
import icons { Icon }
import locale
import unicode
import ../../share/units { Spacing }
import ../../src/account
import ../../src/cards { Card }
import ../../src/history
import ../../src/log { Entry }
import ./ground
import ./layout { Shell }
import ./words { ChangeInShort, ProgressBadge }

view HomeScreen() at "/" in Shell {
  live all_lines = await Server.history.overview()
  live to_do = await Server.log.to_do()
  live is_scientist = await Server.account.is_scientist()

  <title>"Lines"</title>
  <header>
    <hgroup>
      <h1>"Lines"</h1>
      <p>"Each one runs from a fixed marker toward the sea."</p>
    </hgroup>
    if @is_scientist {
      <a class="button primary" href="/new-line"><Icon name={icons.plus}/>"Set up a line"</a>
    }
  </header>
  <ToDoList title="Pick up where you left off" entries={@to_do.to_finish}/>
  <ToDoList title="Waiting for your review" entries={@to_do.to_review}/>
  if @all_lines.is_empty() {
    <p class="empty">"No lines yet. Once a scientist has set one up, anyone can survey it."</p>
  }
  for beach, on_beach in by_beach(@all_lines) key beach {
    <section>
      <h2>{on_beach[0].line.setup.beach}</h2>
      <ul class="line-cards">
        for card in on_beach key card.line.id { <LineCard card={card}/> }
      </ul>
    </section>
  }
}

view ToDoList(title: Str, entries: [Entry]) {
  if entries.is_empty() { return }

  <div class="card to-do">
    <h2>{title}</h2>
    <ul class="list">
      for entry in entries {
        <li>
          <div>
            <a class="covering" href="/surveys/{entry.id}">"{entry.line}, {entry.beach}"</a>
            <small>
              "{locale.date(entry.day)} · {words.meters(entry.length)} · {entry.volunteer}"
            </small>
          </div>
          <ProgressBadge progress={entry.progress}/>
        </li>
      }
    </ul>
  </div>
}

fn by_beach(all_lines: [Card]) -> Map<Text, List<Card>> {
  var beaches = Map<Text, List<Card>>()
  for card in all_lines {
    beaches.get_or_insert(unicode.name_key(card.line.setup.beach), []).push(card)
  }

  beaches
}

view LineCard(card: Card) {
  live line = card.line

  <li class="card line-card">
    <div class="sparkline">
      if card.latest is some(latest) {
        <Sparkline heights={latest.heights} spacing={@line.setup.spacing}/>
      } else {
        <p class="muted">"No accepted surveys yet"</p>
      }
    </div>
    if @line.is_retired { <span class="badge retired">"Retired"</span> }
    <div class="about">
      <h3><a class="covering" href="/lines/{@line.id}">{@line.setup.name}</a></h3>
      if card.latest is some(latest) {
        <p class="muted">
          "{card.survey_count.with_noun("survey", "surveys")}, last on {locale.date(latest.entry.day)}"
        </p>
      } else {
        <p class="muted">"Steps of {words.distance(@line.setup.spacing, 1)}"</p>
      }
      if card.change is some(change) {
        <p><ChangeInShort change={change}/></p>
      }
    </div>
  </li>
}

view Sparkline(heights: List<Int>, spacing: Spacing) {
  live scale = ground.scale_for([heights], spacing)
  live points = ground.points(heights, spacing)

  // The room above and below keeps the profile off the card's edges.
  <svg viewBox="0 -20 100 135" preserveAspectRatio="none" aria-hidden="true">
    <polygon class="sand" points="{@scale.path(@points)} 100,115 0,115"/>
    <polyline class="surface" points={@scale.path(@points)}/>
  </svg>
}
