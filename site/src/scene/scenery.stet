// All that stands in the town, and the shadows that it casts.
import gpu
import graphics { RenderPass }
import shading { Quad, Vec2, smoothstep, vec2 }
import ../town/evening { Evening }
import ./buildings { Building }
import ./firs
import ./garland
import ./ground { Marks }
import ./hearths { Hearths }
import ./night { Night, shadow_offset }
import ./panels { Panel }
import ./quads

// A shadow is a box with round corners, swept from its foot to its tip. A house's is nearly all
// box, and a fir's is all corner. `heading` says how the box is turned.
data Shadow {
  foot: Vec2,
  tip: Vec2,
  heading: Vec2 = vec2(1, 0),
  half_size: Vec2 = Vec2.zero(),
  foot_radius: F32,
}

pub type Scenery { panels: gpu.Buffer<Panel>, shadows: gpu.Buffer<Shadow> }

pub fn Scenery.new(evening: Evening) -> Scenery {
  (buildings, trees) = (buildings_of(evening), trees_of(evening))
  Scenery {
    panels: gpu.Buffer.of(back_to_front(buildings, trees)),
    shadows: gpu.Buffer.of(buildings.map(shadow_of_building) + trees.map(shadow_of_fir)),
  }
}

// The town's panels, in the order that they're drawn.
pub fn panels_of(evening: Evening) -> List<Panel> {
  back_to_front(buildings_of(evening), trees_of(evening))
}

fn buildings_of(evening: Evening) -> List<Building> {
  List.filled_by(evening.houses.size, index => Building.of(evening.houses[index], index))
}

fn trees_of(evening: Evening) -> List<Panel> {
  firs.plant(evening) + [firs.fir(Vec2.zero(), garland.fir_height, 0.5)]
}

fn back_to_front(buildings: [Building], trees: [Panel]) -> List<Panel> {
  var standing =
    buildings.map(building => (building.at.y, building.panels() + building.chimney().panels()))
  for tree in trees { standing.push((tree.foot.y, [tree])) }
  standing.sort_by(((south, _)) => south.to_int_clamped())
  standing.flat_map(((_, panels)) => panels)
}

fn shadow_of_building(building: Building) -> Shadow {
  Shadow {
    foot: building.at,
    tip: building.at + shadow_offset * (building.top() * 0.75),
    heading: building.along.normalize_or_zero(),
    half_size: vec2(building.along.length() - 0.4, building.across.length() - 0.4),
    foot_radius: 0.9,
  }
}

fn shadow_of_fir(fir: Panel) -> Shadow {
  tip = fir.foot + shadow_offset * (fir.size.y * 0.8)
  Shadow { foot: fir.foot, tip, foot_radius: fir.size.x * 0.4 }
}

pub fn Scenery.mark_shadows(self, edit pass: RenderPass) {
  quads.draw(
    edit pass,
    @shadows,
    :max,
    shadow => Quad.stroke(
      shadow.foot,
      shadow.tip,
      shadow.half_size.length() + shadow.foot_radius + 0.8,
    ),
    (spot, shadow) => Marks { shadow: shadow.darkness_at(spot.at) }.texel(),
  )
}

fn Shadow.darkness_at(self, at: Vec2) -> F32 {
  sweep = @tip - @foot
  along = ((at - @foot).dot(sweep) / sweep.length_squared()).clamp(0, 1)
  offset = at - @foot - sweep * along
  beyond_box = vec2(offset.dot(@heading), offset.cross(@heading)).abs() - @half_size
  outside = beyond_box.max(Vec2.zero()).length() + min(max(beyond_box.x, beyond_box.y), 0)
  smoothstep(0.8, -0.8, outside - @foot_radius * (1 - along)) * (1 - along * 0.25)
}

pub fn Scenery.draw(self, edit pass: RenderPass, hearths: Hearths, night: Night) {
  quads.draw(
    edit pass,
    @panels,
    :alpha,
    panel => panel.outline(night),
    (spot, panel) => {
      warmth = if panel.house is some(house) { hearths.all.items()[house].warmth } else { 0 }
      panel.color_at(spot, warmth, night)
    },
  )
}
