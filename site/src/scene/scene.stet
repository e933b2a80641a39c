// All that's on the GPU, and the order in which it's drawn.
import browser
import graphics { Frame, RenderPass, Texture }
import shading { Camera2d, black, mix, modulo, smoothstep, transparent }
import ../procession/procession { Procession }
import ../town/evening { Evening }
import ./barriers { Barriers }
import ./bridges { Bridges }
import ./carolers { Carolers }
import ./drifts { Drifts }
import ./garland { Garland }
import ./ground { Ground }
import ./hearths { Hearths }
import ./lamplight { Lamplight }
import ./night { Night }
import ./scenery { Scenery }
import ./snowfall { Snowfall }
import ./trail { Trail }

// The time starts again each hour, since an F32 that grew for ever would get too coarse to count a
// frame. The snowflakes and the ripples are then shuffled.
const longest_time: F32 = 3600

// `time` is in seconds, and keeps the river and the flames moving even when the clock is stopped.
// `former_trail` fades out after the routes change, which they last did `since_change` seconds ago.
pub type Scene {
  ground: Ground,
  bridges: Bridges,
  barriers: Barriers,
  drifts: Drifts,
  scenery: Scenery,
  garland: Garland,
  carolers: Carolers,
  hearths: Hearths,
  snowfall: Snowfall,
  trail: Trail,
  former_trail: Trail? = none,
  clock: F32 = 0,
  fresh_snow: F32 = 0,
  flurry: F32 = 0,
  time: F32 = 0,
  since_change: F32 = 60,
}

pub fn Scene.new(evening: Evening, procession: Procession) -> Scene {
  Scene {
    ground: Ground(evening.town),
    bridges: Bridges(evening.town),
    barriers: Barriers(evening),
    drifts: Drifts(evening),
    scenery: Scenery(evening),
    garland: Garland(),
    carolers: Carolers(procession),
    hearths: Hearths(evening, procession),
    snowfall: Snowfall(),
    trail: Trail(procession),
  }
}

// Shows the same moment of the evening, as it would be had the routes been these from the start.
pub fn Scene.change_routes(edit self, evening: Evening, procession: Procession) {
  @carolers.fly_to(procession, 1.6)
  @drifts = Drifts(evening)
  @hearths = Hearths(evening, procession)
  @former_trail = replace(edit @trail, Trail(procession))
  @since_change = 0
}

// The lanterns rise from last night's doors, and gather in the square.
pub fn Scene.begin_night(edit self, evening: Evening, procession: Procession) {
  @carolers.fly_to(procession, 7)
  @hearths = Hearths(evening, procession)
  @trail = Trail(procession)
}

pub fn Scene.step(edit self, seconds: F32, evening: Evening, clock: F32, fresh_snow: F32) {
  @time = modulo(@time + seconds, longest_time)
  @since_change += seconds
  (@clock, @fresh_snow) = (clock, fresh_snow)
  @flurry = mix(@flurry, smoothstep(0, 0.1, fresh_snow), seconds * 0.5)
  if @since_change > 1 { @former_trail = none }

  @barriers.swing(evening, seconds)
  @carolers.move(seconds, clock, @time)
  @hearths.warm(clock, fresh_snow)
}

// `pen` is a CSS pixel, in meters, and `overlay` draws on top of the town.
pub fn Scene.draw(
  self,
  canvas: HTMLCanvasElement,
  view: Camera2d,
  pen: F32,
  overlay: fn(edit RenderPass, Night),
) {
  var frame = Frame(canvas)
  lamplight = Lamplight.gather(edit frame, (edit pass) => {
    @carolers.shine(edit pass)
    @hearths.shine(edit pass)
    @barriers.shine(edit pass)
    @garland.shine(edit pass)
  })

  night = Night { time: @time, pixel: view.size.y / F32(frame.height), lamplight }
  marks = frame.render_to_texture(frame.width, frame.height, transparent, (edit pass) => {
    pass.camera = view
    @mark_snow(edit pass, night)
  })

  picture = frame.render_to_texture(frame.width, frame.height, transparent, (edit pass) => {
    pass.camera = view
    @draw_town(edit pass, marks, night)
    overlay(edit pass, night)
    @drifts.draw_flakes(edit pass, pen, night)
  })

  frame.render_to_screen(black, (edit pass) => {
    pass.camera = view
    pass.fill(pixel => night.develop(pixel.sample(picture, pixel.uv).rgb(), pixel.position_2d()))
  })
}

fn Scene.mark_snow(self, edit pass: RenderPass, night: Night) {
  @ground.mark_streets(edit pass)
  @scenery.mark_shadows(edit pass)
  @drifts.mark_shadows(edit pass)
  @trail.mark(edit pass, @clock, smoothstep(-0.2, 0.5, @since_change) * (1 - @fresh_snow), night)
  if @former_trail is some(former) {
    former.mark(edit pass, @clock, smoothstep(1, 0, @since_change), night)
  }

  // For a while after a change, the viewer is shown the rest of the new routes.
  if @since_change < 8 {
    @trail.mark_way_ahead(edit pass, smoothstep(8, 5, @since_change), night)
  }
}

fn Scene.draw_town(self, edit pass: RenderPass, marks: Texture, night: Night) {
  @ground.draw(edit pass, marks, night)
  @bridges.draw(edit pass, marks, night)
  @barriers.draw(edit pass, night)
  @drifts.draw(edit pass, night)
  @carolers.draw_walking(edit pass, night)
  @scenery.draw(edit pass, @hearths, night)
  @garland.draw(edit pass, night)
  @hearths.draw_smoke(edit pass, night)
  @carolers.draw_flying(edit pass, night)
  @snowfall.draw(edit pass, @flurry, night)
}
