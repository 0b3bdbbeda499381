// One line, with how to find it and a way to start a survey of it.
import icons { Icon }
import ../../src/lines
import ./layout { Shell }
import ./survey_forms { StartDialog }
import ./words

view LineScreen(id: Text) at "/lines/{id}" in Shell {
  live line = await Server.lines.one(id)
  live setup = @line.setup
  var is_starting = false

  <title>"{@setup.name}, {@setup.beach}"</title>
  <header>
    <hgroup>
      <a class="eyebrow" href="/">{@setup.beach}</a>
      <h1>{@setup.name}</h1>
      <p>"Steps of {words.distance(@setup.spacing, 1)}, checked to within {@setup.tolerance} mm"</p>
    </hgroup>
    <button class="primary" on.click={@is_starting = true}>
      <Icon name={icons.footprints}/>"Start a survey"
    </button>
  </header>
  if not @setup.directions.is_blank() {
    <p class="note"><Icon name={icons.map_pin}/><span>{@setup.directions}</span></p>
  }
  if @is_starting {
    <StartDialog line={@line} on.close={@is_starting = false}/>
  }
}
