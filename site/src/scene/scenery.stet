// All that stands in the town, and the shadows that it casts.
import gpu
import graphics { RenderPass }
import shading { Quad, Vec2, mix, smoothstep }
import ../town/evening { Evening }
import ./buildings { Building }
import ./firs
import ./ground { Marks }
import ./hearths { Hearths }
import ./night { Night, shadow_offset }
import ./panels { Panel }
import ./quads

// A shadow is a soft stroke, whose radius changes from its foot to its tip.
data Shadow { foot: Vec2, tip: Vec2, foot_radius: F32, tip_radius: F32 }

pub type Scenery { panels: gpu.Buffer<Panel>, shadows: gpu.Buffer<Shadow> }

pub fn Scenery.new(evening: Evening) -> Scenery {
  buildings =
    List.filled_by(evening.houses.size, index => Building.of(evening.houses[index], index))
  trees = firs.plant(evening) + [firs.fir(Vec2.zero(), 36, 0.5)]

  var standing =
    buildings.map(building => (building.at.y, building.panels() + building.chimney().panels()))
  for tree in trees { standing.push((tree.foot.y, [tree])) }
  standing.sort_by(((south, _)) => south.to_int_clamped())

  Scenery {
    panels: gpu.Buffer.of(standing.flat_map(((_, panels)) => panels)),
    shadows: gpu.Buffer.of(buildings.map(shadow_of_building) + trees.map(shadow_of_fir)),
  }
}

fn shadow_of_building(building: Building) -> Shadow {
  radius = (building.along.length() + building.across.length()) * 0.58
  tip = building.at + shadow_offset * (building.top() * 0.7)
  Shadow { foot: building.at, tip, foot_radius: radius, tip_radius: radius * 0.8 }
}

fn shadow_of_fir(fir: Panel) -> Shadow {
  tip = fir.foot + shadow_offset * (fir.size.y * 0.8)
  Shadow { foot: fir.foot, tip, foot_radius: fir.size.x * 0.4, tip_radius: 0 }
}

pub fn Scenery.mark_shadows(self, edit pass: RenderPass) {
  quads.draw(
    edit pass,
    @shadows,
    :max,
    shadow => Quad.stroke(shadow.foot, shadow.tip, shadow.foot_radius + 0.8),
    (spot, shadow) => {
      (offset, length) = (spot.at - shadow.foot, shadow.tip - shadow.foot)
      along = (offset.dot(length) / length.length_squared()).clamp(0, 1)
      inside =
        mix(shadow.foot_radius, shadow.tip_radius, along) - (offset - length * along).length()
      Marks { shadow: smoothstep(-0.8, 0.8, inside) * (1 - along * 0.25) }.texel()
    },
  )
}

pub fn Scenery.draw(self, edit pass: RenderPass, hearths: Hearths, night: Night) {
  quads.draw(
    edit pass,
    @panels,
    :alpha,
    panel => panel.outline(night),
    (spot, panel) => {
      warmth = if panel.house is some(house) { hearths.all.items()[house].warmth } else { 0 }
      panel.color_at(spot, warmth, night)
    },
  )
}
