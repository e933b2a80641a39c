// All that's on the GPU, and the order in which it's drawn.
import browser
import graphics { Frame }
import shading { Camera2d, black, transparent }
import ../town/evening { Evening }
import ./ground { Ground }
import ./night { Night, develop }
import ./scenery { Scenery }

pub type Scene { ground: Ground, scenery: Scenery, time: F32 = 0 }

pub fn Scene.new(evening: Evening) -> Scene {
  Scene { ground: Ground(evening.town), scenery: Scenery(evening) }
}

pub fn Scene.step(edit self, seconds: F32) { @time += seconds }

pub fn Scene.draw(self, canvas: HTMLCanvasElement, view: Camera2d) {
  var frame = Frame(canvas)
  night = Night { time: @time, pixel: view.size.y / F32(frame.height) }

  marks = frame.render_to_texture(frame.width, frame.height, transparent, (edit pass) => {
    pass.camera = view
    @ground.mark_streets(edit pass)
    @scenery.mark_shadows(edit pass)
  })

  picture = frame.render_to_texture(frame.width, frame.height, transparent, (edit pass) => {
    pass.camera = view
    @ground.draw(edit pass, marks, night)
    @scenery.draw(edit pass, night)
  })

  frame.render_to_screen(black, (edit pass) => {
    pass.camera = view
    pass.fill(pixel => develop(pixel.sample(picture, pixel.uv).rgb(), pixel.position_2d()))
  })
}
