// A blank sheet to print, for a beach that has no signal.
import icons { Icon }
import ../../share/profile { most_steps }
import ../../src/lines
import ./layout { Field, Shell }
import ./words

view SheetScreen(id: Text, edit steps: Int = 25) at "/lines/{id}/sheet" in Shell {
  live line = await Server.lines.one(id)
  live setup = @line.setup

  <title>"Field sheet for {@setup.name}"</title>
  <header>
    <hgroup>
      <a class="eyebrow" href="/lines/{id}">"{@setup.beach} · {@setup.name}"</a>
      <h1>"Field sheet"</h1>
    </hgroup>
    <div class="row controls">
      <Field label="Steps" type="number" min="1" max={most_steps} value={edit @steps}/>
      <button class="primary" on.click={Window.print()}><Icon name={icons.printer}/>"Print"</button>
    </div>
  </header>
  if not @setup.directions.is_blank() { <p class="note">{@setup.directions}</p> }
  <p>
    "Write millimeters, with + for a rise and − for a fall, the way that you're walking. If out and back don't cancel to within {@setup.tolerance} mm, repeat the step toward the sea."
  </p>
  <div class="blanks"><span>"Name"</span><span>"Date"</span><span>"Tide and weather"</span></div>
  <table>
    <thead>
      <tr>
        <th>"Step"</th>
        <th>"Between"</th>
        <th>"Out, to the sea"</th>
        <th>"Back, to the marker"</th>
        <th>"Repeat"</th>
      </tr>
    </thead>
    <tbody>
      for number in 1..=@steps.clamp(1, most_steps) {
        <tr>
          <th scope="row">"{number}"</th>
          <td>
            "{words.distance(@setup.spacing, number - 1)} and {words.distance(@setup.spacing, number)}"
          </td>
          <td></td><td></td><td></td>
        </tr>
      }
    </tbody>
  </table>
}
