// All that's on the GPU, and the order in which it's drawn.
import browser
import graphics { Frame }
import shading { Camera2d, black, transparent }
import ../procession/procession { Procession }
import ../town/evening { Evening }
import ./bridges { Bridges }
import ./carolers { Carolers }
import ./ground { Ground }
import ./hearths { Hearths }
import ./lamplight { Lamplight }
import ./night { Night }
import ./scenery { Scenery }
import ./trail { Trail }

// `time` is in seconds, and keeps the river and the flames moving even when the clock is stopped.
pub type Scene {
  ground: Ground,
  bridges: Bridges,
  scenery: Scenery,
  carolers: Carolers,
  trail: Trail,
  hearths: Hearths,
  clock: F32 = 0,
  time: F32 = 0,
}

pub fn Scene.new(evening: Evening, procession: Procession) -> Scene {
  Scene {
    ground: Ground(evening.town),
    bridges: Bridges(evening.town),
    scenery: Scenery(evening),
    carolers: Carolers(procession),
    trail: Trail(procession),
    hearths: Hearths(evening, procession),
  }
}

pub fn Scene.step(edit self, seconds: F32, clock: F32) {
  @time += seconds
  @clock = clock
  @carolers.move(clock, @time)
  @hearths.warm(clock)
}

pub fn Scene.draw(self, canvas: HTMLCanvasElement, view: Camera2d) {
  var frame = Frame(canvas)
  lamplight = Lamplight.gather(edit frame, (edit pass) => {
    @carolers.shine(edit pass)
    @hearths.shine(edit pass)
  })

  night = Night { time: @time, pixel: view.size.y / F32(frame.height), lamplight }

  marks = frame.render_to_texture(frame.width, frame.height, transparent, (edit pass) => {
    pass.camera = view
    @ground.mark_streets(edit pass)
    @scenery.mark_shadows(edit pass)
    @trail.mark(edit pass, @clock, night)
  })

  picture = frame.render_to_texture(frame.width, frame.height, transparent, (edit pass) => {
    pass.camera = view
    @ground.draw(edit pass, marks, night)
    @bridges.draw(edit pass, marks, night)
    @carolers.draw(edit pass, night)
    @scenery.draw(edit pass, @hearths, night)
    @hearths.draw_smoke(edit pass, night)
  })

  frame.render_to_screen(black, (edit pass) => {
    pass.camera = view
    pass.fill(pixel => night.develop(pixel.sample(picture, pixel.uv).rgb(), pixel.position_2d()))
  })
}
