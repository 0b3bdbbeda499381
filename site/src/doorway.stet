// The frame for the screens that need no account, such as the one for signing in.

pub view Doorway(children: view()) {
  <div class="doorway">
    <aside>
      <div class="pitch">
        <p class="name">"Beach Profile Field Guide"</p>
        <p>
          "Two poles, the horizon and a walk to the sea. Measure your beach, and see where its sand comes and goes."
        </p>
      </div>
      <Shore/>
    </aside>
    <main class="stack">children()</main>
  </div>
}

view Shore() {
  <svg viewBox="0 0 600 260" aria-hidden="true">
    <rect class="sea" y="195" width="600" height="65"/>
    <path
      class="beach"
      d="M0 70 C60 62 90 70 130 104 S230 140 290 152 S400 206 470 218 S560 236 600 240 V260 H0 Z"
    />
    <path class="last-year" d="M90 78 C140 88 170 104 240 106 S330 150 390 188"/>
    <path class="post" d="M40 67 V40"/>
    <path class="staff" d="M290 152 V56 M360 179 V83"/>
    <path class="stripes" d="M290 152 V56 M360 179 V83"/>
  </svg>
}
