// The words and controls in the corners of the window.
import icons { Icon }
import extra/gestures { Motion }
import extra/zoomable/buttons
import ./camera { most_zoom }
import ./presses { Slider }
import ./rules/merging { stretch_step }
import ./state/chosen
import ./state/timeline
import ./state/tonight
import ./state/tool
import ./state/viewpoint

pub view Title() {
  <header class="title">
    <h1>"Walk Everyone Home"</h1>
    if tool.is_in_hand {
      <p>"Pick a street to lay a drift, or to clear one."</p>
    } else {
      <p>"Block a bridge, open an alley, or pick a house."</p>
    }
  </header>
}

pub view Census() {
  live census = tonight.procession.census(timeline.playback.clock)

  <dl class="census">
    <div><dt>"In the square"</dt><dd>{@census.in_square.with_commas()}</dd></div>
    <div><dt>"Walking"</dt><dd>{@census.walking.with_commas()}</dd></div>
    <div><dt>"Home"</dt><dd>{@census.home.with_commas()}</dd></div>
  </dl>
}

pub view DriftControl() {
  <div class="drifts">
    <button
      class="small"
      aria-pressed={tool.is_in_hand}
      data-tip="Close streets with snow"
      on.click={tool.toggle()}
    >
      <Icon name={icons.snowflake}/>
      "Snowdrifts"
    </button>
    if tonight.drift_count > 0 {
      <button class="small" on.click={tonight.clear_drifts()}>
        "Clear {tonight.drift_count.with_noun("drift", "drifts")}"
      </button>
    }
  </div>
}

pub view PutBackControl() {
  if tonight.moved_gate_count > 0 {
    <button class="put-back small" on.click={tonight.put_gates_back()}>
      "Put back {tonight.moved_gate_count.with_noun("gate", "gates")}"
    </button>
  }
}

pub view StretchControl() {
  live stretch = tonight.evening.routes.stretch
  live used = tonight.evening.routes.meters_used()
  live saved = tonight.evening.routes.unmerged_meters - @used

  <section class="panel stretch">
    <header>
      <label for="stretch">"Extra walking accepted"</label>
      <output for="stretch">"{@stretch}%"</output>
    </header>
    <Slider
      id="stretch"
      max="100"
      step={stretch_step}
      position={@stretch}
      on.slide={tonight.set_stretch(value)}
    />
    <p>
      "They use "
      <b>"{@used.with_commas()} m"</b>
      " of street, and save "
      <b>"{@saved.with_commas()} m"</b>
      " by keeping company. "
      "The longest detour is "<b>"{tonight.evening.longest_detour()}%"</b>"."
    </p>
  </section>
}

pub view PlaybackControl() {
  live pause_label = if timeline.playback.is_paused { "Play" } else { "Pause" }

  <section class="panel playback">
    <button
      class="ghost icon"
      aria-label={@pause_label}
      data-tip={@pause_label}
      data-tip-keys="P"
      on.click={timeline.toggle_pause()}
    >
      <Icon name={if timeline.playback.is_paused { icons.play } else { icons.pause }}/>
    </button>
    <Slider
      aria-label="Time of the evening"
      max="1000"
      position={timeline.playback.progress(tonight.procession.end)}
      on.slide={timeline.seek(value)}
    />
    <div>
      <button
        class="small"
        data-tip="Follow one singer home"
        data-tip-keys="W"
        on.click={chosen.walk_with_someone()}
      >
        "Walk with someone"
      </button>
      <button
        class="small"
        data-tip="Lay out other streets"
        data-tip-keys="N"
        on.click={tonight.visit_another_town()}
      >
        "New town"
      </button>
    </div>
  </section>
}

pub view ZoomControl() {
  fn zoom_by(scale: F64) {
    middle = viewpoint.camera.window / 2
    viewpoint.move(Motion { x: F64(middle.x), y: F64(middle.y), scale })
  }

  <div class="zoom">
    <buttons.Buttons
      can_zoom_in={viewpoint.camera.zoom < most_zoom}
      can_zoom_out={viewpoint.camera.zoom > 1}
      on.zoom={zoom_by(value)}
    />
  </div>
}
