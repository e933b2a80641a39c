// Draws a quad for each item, as RenderPass.draw_quads does, but as one long list of triangles. A
// GPU in software, such as the tests have, is many times slower at thousands of tiny instances.
import gpu
import graphics { Blend, RenderPass }
import shading { Quad, Rgba, Vec2, vec2 }

// `at` is a pixel's place in the town, and `local` runs from -1 to 1 each way across its quad.
pub data Spot { at: Vec2, local: Vec2 }

const corners: [Vec2; 6] = [
  vec2(-1, -1), vec2(1, -1), vec2(-1, 1), vec2(-1, 1), vec2(1, -1), vec2(1, 1),
]

// `place` returns none to leave an item out.
pub inline fn draw<T: Plain>(
  edit pass: RenderPass,
  items: gpu.Buffer<T>,
  blend: Blend,
  place: pure fn(T) -> Quad?,
  color: pure fn(Spot, T) -> Rgba,
) {
  camera = pass.camera
  pass.draw(
    :triangles,
    items.size * 6,
    1,
    blend,
    (vertex, _) => {
      item = try items.items().get(vertex / 6)
      (quad, local) = (try place(item), corners[vertex % 6])
      at = quad.center + quad.across * local.x + quad.down * local.y
      (camera.project(at), (Spot { at, local }, item))
    },
    (_, (spot, item), _) => color(spot, item),
  )
}
