// The page: it finds a GPU, and has the scene follow the state from frame to frame.
import browser
import gpu
import graphics
import shading { Vec2, vec2 }
import widgets/tooltips
import ./card { CompanionCard }
import ./controls {
  Census, DriftControl, PlaybackControl, PutBackControl, StretchControl, Title, ZoomControl,
}
import ./gates { GateButtons }
import ./keys
import ./notices/board { Notices }
import ./presses { PanelLayer, TownCanvas, TownLayer }
import ./scene/guide
import ./scene/scene { Scene }
import ./scene/street_plan
import ./state/chosen
import ./state/timeline
import ./state/tonight
import ./state/tool
import ./state/viewpoint

var screen: HTMLCanvasElement? = none
var has_gpu: Bool? = none

// A browser may take its GPU away, as after a long sleep, and then have none for a while.
task find_gpu {
  loop {
    @has_gpu = await gpu.start()
    if @has_gpu == true {
      await gpu.lost()
      @has_gpu = none
    }

    await sleep(2s)
  }
}

task play {
  run while @has_gpu == true and @screen is some(canvas)
  restart on tonight.seed

  var scene = Scene(tonight.evening, tonight.procession)
  var nights_shown = tonight.nights, changes_shown = tonight.changes
  var last_frame = await Window.next_frame()
  loop {
    now = await Window.next_frame()

    // A hidden tab gets no frames, so the gap is limited.
    seconds = F32(min(now - last_frame, 250.0) / 1000.0)
    last_frame = now
    graphics.resize_to_display(canvas)
    viewpoint.fit_window(vec2(F32(max(canvas.client_width, 1)), F32(max(canvas.client_height, 1))))
    timeline.advance(seconds)
    viewpoint.steer(seconds)
    if replace(edit changes_shown, tonight.changes) != tonight.changes {
      scene.change_routes(tonight.evening, tonight.procession)
    }

    if replace(edit nights_shown, tonight.nights) != tonight.nights {
      scene.begin_night(tonight.evening, tonight.procession)
    }

    fresh_snow = timeline.playback.fresh_snow(tonight.procession.end)
    scene.step(seconds, tonight.evening, timeline.playback.clock, fresh_snow)
    draw(scene, canvas)
  }
}

fn draw(scene: Scene, canvas: HTMLCanvasElement) {
  pen = 1 / viewpoint.camera.pixels_per_meter()
  scene.draw(canvas, viewpoint.camera.view(), pen, (edit pass, night) => {
    if tool.is_in_hand {
      street_plan.draw(edit pass, tonight.evening.town, tool.marked_street, pen, night)
    }

    companion = chosen.companion else return
    guide.draw(edit pass, companion, chosen.place_of(companion), pen, night)
  })
}

fn tap_town(pixel: Vec2) {
  if tool.is_in_hand { tool.use_at(pixel) } else { chosen.pick_at(pixel) }
}

// The controls fade away when they've been left alone for a while, so the town can be watched.
action stay_awake() {
  restart if running

  await sleep(12s)
  tool.put_away()
}

// This mustn't have an on.pointerdown, as presses.stet explains.
view Page() {
  <main
    class="dark"
    class.idle={not stay_awake.running}
    on.mount={
      stay_awake()
      presses.stop_strays(element)
    }
    on.pointermove={stay_awake()}
    on.focusin={stay_awake()}
    on.pointerup={stay_awake()}
    on.wheel={stay_awake()}
    on.input={stay_awake()}
    on.keydown={
      stay_awake()
      keys.press(event)
    }
  >
    <TownLayer on.tap={tap_town(value)} on.point={tool.point_at(value)}>
      <TownCanvas
        role="img"
        aria-label="A snowy town at night, seen from above. Carolers with lanterns walk home from its square."
        class.laying={tool.is_in_hand}
        on.mount={@screen = element}
      />
    </TownLayer>
    if @has_gpu == true {
      <Title/>
      <Census/>
      <PanelLayer>
        <div class="dock">
          <div class="choices">
            <div class="changes">
              <DriftControl/>
              <PutBackControl/>
            </div>
            <StretchControl/>
          </div>
          <ZoomControl/>
          <PlaybackControl/>
        </div>
        if chosen.companion is some(companion) { <CompanionCard companion={companion}/> }
        if stay_awake.running { <tooltips.Tooltips/> }
      </PanelLayer>
      <Notices/>
      <TownLayer><GateButtons/></TownLayer>
    } else if @has_gpu == false {
      <p class="no-gpu alert">"This page needs a browser that has WebGPU."</p>
    }
  </main>
}
