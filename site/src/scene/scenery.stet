// All that stands in the town, and the shadows that it casts.
import gpu
import graphics { RenderPass }
import shading { Quad, Vec2, smoothstep, vec2 }
import ../town/evening { Evening }
import ./buildings { Building }
import ./facets { Facet }
import ./firs
import ./garland
import ./ground { Marks }
import ./hearths { Hearths }
import ./night { Night, shadow_offset }
import ./quads

// A shadow is a box with round corners, swept from its foot to its tip. A house's is nearly all
// box, and a fir's is all corner. `heading` says how the box is turned.
data Shadow {
  foot: Vec2,
  tip: Vec2,
  heading: Vec2 = vec2(1, 0),
  half_size: Vec2 = Vec2.zero(),
  foot_radius: F32,
}

pub type Scenery { facets: gpu.Buffer<Facet>, shadows: gpu.Buffer<Shadow> }

pub fn Scenery.new(evening: Evening) -> Scenery {
  (buildings, trees) = (buildings_of(evening), trees_of(evening))
  Scenery {
    facets: gpu.Buffer.of(back_to_front(buildings, trees)),
    shadows: gpu.Buffer.of(buildings.map(shadow_of_building) + trees.map(shadow_of_fir)),
  }
}

// The town's facets, in the order that they're drawn.
pub fn facets_of(evening: Evening) -> List<Facet> {
  back_to_front(buildings_of(evening), trees_of(evening))
}

fn buildings_of(evening: Evening) -> List<Building> {
  List.filled_by(evening.houses.size, index => Building.of(evening.houses[index], index))
}

fn trees_of(evening: Evening) -> List<Facet> {
  firs.plant(evening) + [firs.fir(Vec2.zero(), garland.fir_height, 0.5)]
}

fn back_to_front(buildings: [Building], trees: [Facet]) -> List<Facet> {
  var standing =
    buildings.map(building => (building.at.y, building.facets() + building.chimney().facets()))
  for tree in trees { standing.push((tree.foot.y, [tree])) }
  standing.sort_by(((south, _)) => south.to_int_clamped())
  standing.flat_map(((_, facets)) => facets)
}

fn shadow_of_building(building: Building) -> Shadow {
  Shadow {
    foot: building.at,
    tip: building.at + shadow_offset * (building.top() * 0.75),
    heading: building.along.normalize_or_zero(),
    half_size: vec2(building.along.length() - 0.4, building.across.length() - 0.4),
    foot_radius: 0.9,
  }
}

fn shadow_of_fir(fir: Facet) -> Shadow {
  tip = fir.foot + shadow_offset * (fir.size.y * 0.8)
  Shadow { foot: fir.foot, tip, foot_radius: fir.size.x * 0.4 }
}

pub fn Scenery.mark_shadows(self, edit pass: RenderPass) {
  quads.draw(
    edit pass,
    @shadows,
    :max,
    shadow => Quad.stroke(
      shadow.foot,
      shadow.tip,
      shadow.half_size.length() + shadow.foot_radius + 0.8,
    ),
    (spot, shadow) => Marks { shadow: shadow.darkness_at(spot.at) }.texel(),
  )
}

fn Shadow.darkness_at(self, at: Vec2) -> F32 {
  sweep = @tip - @foot
  along = ((at - @foot).dot(sweep) / sweep.length_squared()).clamp(0, 1)
  offset = at - @foot - sweep * along
  beyond_box = vec2(offset.dot(@heading), offset.cross(@heading)).abs() - @half_size
  outside = beyond_box.max(Vec2.zero()).length() + min(max(beyond_box.x, beyond_box.y), 0)
  smoothstep(0.8, -0.8, outside - @foot_radius * (1 - along)) * (1 - along * 0.25)
}

pub fn Scenery.draw(self, edit pass: RenderPass, hearths: Hearths, night: Night) {
  quads.draw(
    edit pass,
    @facets,
    :alpha,
    facet => facet.outline(night),
    (spot, facet) => {
      warmth = if facet.house is some(house) { hearths.all.items()[house].warmth } else { 0 }
      facet.color_at(spot, warmth, night)
    },
  )
}
