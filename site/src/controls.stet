// The words and controls in the corners of the window.
import ./rules/merging { stretch_step }
import ./state

pub view Title() {
  <header class="title">
    <h1>"Walk Everyone Home"</h1>
    <p>"Block a bridge, open an alley, or ask for a longer detour."</p>
  </header>
}

pub view Census() {
  live census = state.procession.census(state.clock)

  <dl class="census">
    <div><dt>"In the square"</dt><dd>{@census.in_square.with_commas()}</dd></div>
    <div><dt>"Walking"</dt><dd>{@census.walking.with_commas()}</dd></div>
    <div><dt>"Home"</dt><dd>{@census.home.with_commas()}</dd></div>
  </dl>
}

pub view StretchControl() {
  live stretch = state.evening.routes.stretch
  live used = state.evening.routes.meters_used()
  live saved = state.evening.routes.unmerged_meters - @used

  <section class="panel stretch">
    <header>
      <label for="stretch">"Extra walking accepted"</label>
      <output for="stretch">"{@stretch}%"</output>
    </header>
    <input id="stretch" type="range" min="0" max="100" step={stretch_step} value={@stretch} on.input={state.set_stretch(value)}/>
    <p>
      "They use "<b>"{@used.with_commas()} m"</b>" of street, and save "<b>"{@saved.with_commas()} m"</b>" by keeping company. "
      "The longest detour is "<b>"{state.evening.routes.longest_detour()}%"</b>"."
    </p>
  </section>
}
