// How to survey a line, for someone who has never done it.
import ./layout { Shell }

view GuideScreen() at "/guide" in Shell {
  <title>"Field guide"</title>
  <header>
    <hgroup>
      <h1>"How to survey a line"</h1>
      <p>
        "It takes two people, two poles that are marked in millimeters down from the top, and a clear horizon."
      </p>
    </hgroup>
  </header>
  <div class="guide">
    <ol>
      <li>
        <h2>"Start at the marker"</h2>
        <p>
          "Go at low tide. Open the line, start a survey, and stand the first pole on the marker itself, since the sand beside it moves. Put the second one step toward the sea. A cord between them keeps every step the same."
        </p>
      </li>
      <li>
        <h2>"Sight the horizon"</h2>
        <p>
          "From behind the landward pole, line up the top of the lower pole with the horizon. Read where that line crosses the higher pole, and enter it as a rise or a fall. Then move both poles on by one step."
        </p>
      </li>
      <li>
        <h2>"Walk back"</h2>
        <p>
          "At the water, turn back and measure each step again, without looking at your first reading. You still sight the horizon, but enter the slope the way that you're now walking, so a fall on the way out is a rise on the way back."
        </p>
      </li>
      <li>
        <h2>"Repeat where you're asked"</h2>
        <p>
          "If a step's two readings disagree too much, measure it once more, toward the sea. The repeat then counts in place of the outward reading."
        </p>
      </li>
      <li>
        <h2>"Hand it in"</h2>
        <p>
          "A scientist will accept it, or send it back with a question. Until it's accepted, you can correct any reading."
        </p>
      </li>
    </ol>
    <div class="stack">
      <figure class="card">
        <Sighting/>
        <figcaption class="muted">
          "The seaward pole is lower, so this step is a fall. Its size is read on the landward pole."
        </figcaption>
      </figure>
      <p class="alert warning">
        "Keep an eye on the tide and the waves, and stay out of the water. A short survey is still a useful one."
      </p>
      <p class="alert">
        "Each reading needs a signal to be saved. If the beach has none, print the line's field sheet, and type the readings in afterward."
      </p>
    </div>
  </div>
}

view Sighting() {
  <svg
    class="sighting"
    viewBox="0 0 480 280"
    role="img"
    aria-label="Two poles on a sloping beach, with a line of sight to the horizon"
  >
    <rect class="sky" width="480" height="280"/>
    <rect class="sea" y="100" width="480" height="26"/>
    <rect class="far-sand" y="126" width="480" height="154"/>
    <path
      class="beach"
      d="M0 176 C50 176 80 184 130 198 S230 234 290 244 S420 264 480 268 V280 H0 Z"
    />
    <path class="staff" d="M130 198 V54 M290 244 V100"/>
    <path class="stripes" d="M130 198 V54 M290 244 V100"/>
    <path class="sight" d="M84 100 H480"/>
    <path class="ink" d="M52 100 Q66 88 80 100 Q66 112 52 100 M144 54 h8 V100 h-8 M136 168 H284"/>
    <circle cx="66" cy="100" r="4"/>
    <text x="160" y="82">"The reading"</text>
    <text x="210" y="160" text-anchor="middle">"One step"</text>
    <text x="468" y="90" text-anchor="end">"Horizon"</text>
  </svg>
}
