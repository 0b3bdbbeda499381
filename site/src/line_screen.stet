// One line, with how to find it, how it has changed, and its surveys.
import icons { Icon }
import ../../src/account
import ../../src/history { History }
import ../../src/lines
import ../../src/surveys
import ./downloads
import ./history_charts { RecentProfiles, TrendChart }
import ./layout { Shell }
import ./survey_forms { StartDialog }
import ./visits_table { VisitsTable }
import ./words
import ./zones_section { ZonesSection }

view LineScreen(id: Text) at "/lines/{id}" in Shell {
  live line = await Server.lines.one(id)
  live past = await Server.history.of_line(id)
  live is_scientist = await Server.account.is_scientist()
  live setup = @line.setup
  live has_profiles = not @past.recent.is_empty()
  live has_trend = @past.trend is not none or not @past.zones.is_empty()
  var is_starting = false

  fn download_accepted() {
    accepted = await Server.surveys.accepted_on(id)
    downloads.download("{@setup.beach} {@setup.name}", accepted)
  }

  <title>"{@setup.name}, {@setup.beach}"</title>
  <header>
    <hgroup>
      <a class="eyebrow" href="/">{@setup.beach}</a>
      <h1>{@setup.name}</h1>
      <p>"Steps of {words.distance(@setup.spacing, 1)}, checked to within {@setup.tolerance} mm"</p>
    </hgroup>
    <div class="row">
      if @is_scientist {
        <a class="button ghost" href="/lines/{id}/edit"><Icon name={icons.pencil}/>"Edit"</a>
      }
      if not @line.is_retired {
        <a class="button ghost" href="/lines/{id}/sheet">
          <Icon name={icons.printer}/>"Field sheet"
        </a>
        <button class="primary" on.click={@is_starting = true}>
          <Icon name={icons.footprints}/>"Start a survey"
        </button>
      }
    </div>
  </header>
  if @line.is_retired {
    <p class="alert">"This line has been retired, so it takes no new surveys."</p>
  }
  if not @setup.directions.is_blank() {
    <p class="note"><Icon name={icons.map_pin}/><span>{@setup.directions}</span></p>
  }
  if @has_profiles or @has_trend {
    <div class="history" class.has-both={@has_profiles and @has_trend}>
      if @has_profiles {
        <RecentProfiles recent={@past.recent} spacing={@setup.spacing}/>
      }
      if @has_trend {
        <TrendChart trend={@past.trend} zones={@past.zones} spacing={@setup.spacing}/>
      }
    </div>
  }
  <ZonesSection line={@line} zones={@past.zones} is_scientist={@is_scientist}/>
  <section>
    <header>
      <h2>"Surveys"</h2>
      if @past.visits.any(visit => visit.entry.progress is :accepted | :set_aside) {
        <button class="ghost" on.click={await download_accepted()}>
          <Icon name={icons.download}/>"Download accepted"
        </button>
      }
      if pair_to_offer(@past) is some((first, second)) {
        <a class="button" href="/compare?first={first}&second={second}">
          <Icon name={icons.layers_2}/>"Compare surveys"
        </a>
      }
    </header>
    <VisitsTable visits={@past.visits}/>
  </section>
  if @is_starting {
    <StartDialog line={@line} on.close={@is_starting = false}/>
  }
}

// The ids of the last two surveys that count, or else of the last two that aren't set aside.
fn pair_to_offer(past: History) -> (Text, Text)? {
  if past.recent is [later, earlier, ..] { return (earlier.entry.id, later.entry.id) }
  if past.visits.size < 2 { return none }
  in_use = past.visits.filter(visit => visit.entry.progress is not :set_aside)
  if in_use is [later, earlier, ..] { return (earlier.entry.id, later.entry.id) }

  // Any pair would have one that's set aside. Given one survey twice, the screen asks for a choice.
  id = (in_use.first() else past.visits[0]).entry.id
  (id, id)
}
