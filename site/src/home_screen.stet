// The first screen, which has every line, by its beach.
import icons { Icon }
import unicode
import ../../src/account
import ../../src/lines { ListedLine }
import ./layout { Shell }
import ./words

view HomeScreen() at "/" in Shell {
  live all_lines = await Server.lines.list()
  live is_scientist = await Server.account.is_scientist()

  <title>"Lines"</title>
  <header>
    <hgroup>
      <h1>"Lines"</h1>
      <p>"Each one runs from a fixed marker toward the sea."</p>
    </hgroup>
    if @is_scientist {
      <a class="button primary" href="/new-line"><Icon name={icons.plus}/>"Set up a line"</a>
    }
  </header>
  if @all_lines.is_empty() {
    <p class="empty">"No lines yet. Once a scientist has set one up, anyone can survey it."</p>
  }
  for beach, on_beach in by_beach(@all_lines) key beach {
    <section>
      <h2>{on_beach[0].setup.beach}</h2>
      <ul class="line-cards">
        for listed in on_beach { <LineCard listed={listed}/> }
      </ul>
    </section>
  }
}

fn by_beach(all_lines: [ListedLine]) -> Map<Text, List<ListedLine>> {
  var beaches = Map<Text, List<ListedLine>>()
  for listed in all_lines {
    beaches.get_or_insert(unicode.name_key(listed.setup.beach), []).push(listed)
  }

  beaches
}

view LineCard(listed: ListedLine) {
  <li class="card line-card">
    <h3><a href="/lines/{listed.id}">{listed.setup.name}</a></h3>
    <p class="muted">"{words.distance(listed.setup.spacing, 1)} steps"</p>
  </li>
}
