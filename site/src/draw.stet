// Draws the world, from the depths up.
import browser
import gpu { Buffer }
import graphics { Frame, RenderPass, Sampler, Texture }
import shading { Rgb, Rgba, Vec2, black, exp, log2, transparent, vec2 }
import ./picture/beluga
import ./picture/ice
import ./picture/pools { Opening }
import ./picture/scene { Scene }
import ./picture/shore
import ./picture/signs
import ./picture/snow
import ./picture/water
import ./world { World }

pub fn draw(world: World, canvas: HTMLCanvasElement) {
  var frame = Frame.new(canvas)
  view = world.camera.view()
  scene = Scene(F32(world.time), view, view.size.x / F32(frame.width), cold: world.cold)
  openings = layer(edit frame, scene, (edit pass) => draw_openings(edit pass, world))
  depths =
    layer(edit frame, scene, (edit pass) => draw_depths(edit pass, world, scene), can_blur: true)
  picture = layer(edit frame, scene, (edit pass) => {
    draw_water(edit pass, scene, openings, depths)
    draw_surface(edit pass, world, scene, openings)
    draw_ice(edit pass, world, scene, openings, depths)
    draw_signs(edit pass, world, scene)
    draw_air(edit pass, world, scene)
  })

  frame.render_to_screen(black, (edit pass) => pass.fill(pixel => develop(picture, pixel.uv)))
}

// A layer that can be blurred has mipmaps, which serve as its blurred copies.
fn layer(
  edit frame: Frame,
  scene: Scene,
  paint: fn(edit RenderPass),
  can_blur: Bool = false,
) -> Texture {
  sampler = Sampler { repeats: false, mipmaps: can_blur, most_mipmaps: 6 }
  frame.render_to_texture(frame.width, frame.height, transparent, sampler: sampler, (edit pass) => {
    pass.camera = scene.view
    paint(edit pass)
  })
}

// The layer as it looks when it's blurred over this many meters.
fn blurred(layer: Texture, at: Vec2, meters: F32, scene: Scene) -> Rgba {
  layer.sample(scene.uv(at), max(log2(meters / scene.pixel), 0))
}

fn draw_openings(edit pass: RenderPass, world: World) {
  pass.draw_quads(
    Buffer.of(world.pools.all()),
    :max,
    pool => pool.quad(),
    (pixel, pool) => pool.map_at(pixel.position_2d()),
  )
}

fn draw_depths(edit pass: RenderPass, world: World, scene: Scene) {
  pass.draw_quads(
    Buffer.of(world.tracks.dashes),
    :max,
    dash => dash.quad(scene),
    (pixel, dash) => dash.color_at(pixel.position_2d(), scene),
  )
  pass.draw_quads(
    Buffer.of(world.bodies),
    :premultiplied,
    body => beluga.quad(body),
    (pixel, body) => (try beluga.color_at(body, pixel.position_2d(), scene)) * water.tint,
  )
}

fn draw_water(edit pass: RenderPass, scene: Scene, openings: Texture, depths: Texture) {
  pass.fill(pixel => {
    at = pixel.position_2d()
    water.color_at(
      at,
      Opening.of(openings.sample(pixel.uv)),
      blurred(depths, at + water.refraction(at, scene.time), 0.12, scene),
      scene,
    )
  })
}

// A whale is drawn a second time as it rises, wherever there's open water for it to rise into.
fn draw_surface(edit pass: RenderPass, world: World, scene: Scene, openings: Texture) {
  pass.draw_quads(
    Buffer.of(world.bodies.filter(body => body.depth < 1)),
    :premultiplied,
    body => beluga.quad(body),
    (pixel, body) => {
      at = pixel.position_2d()
      openness = water.openness(at, Opening.of(openings.sample(scene.uv(at))))
      (try beluga.color_at(body, at, scene)) * ((1 - body.depth) * openness)
    },
  )
}

fn draw_ice(edit pass: RenderPass, world: World, scene: Scene, openings: Texture, depths: Texture) {
  pass.draw_quads(
    Buffer.of(world.floes),
    :premultiplied,
    floe => floe.quad(),
    (pixel, floe) => {
      at = pixel.position_2d()
      below = blurred(depths, at + ice.refraction(floe), 0.3, scene) * 0.8
        + blurred(depths, at, 1.5, scene) * 0.3
      ice.color_at(floe, at, Opening.of(openings.sample(scene.uv(at))), below.rgb(), scene)
    },
  )
  pass.draw_quads(
    Buffer.of(shore.both),
    :premultiplied,
    land => land.quad(scene),
    (pixel, _) => shore.color_at(pixel.position_2d(), scene),
  )
}

fn draw_signs(edit pass: RenderPass, world: World, scene: Scene) {
  var arcs = signs.all(world.migration, world.bodies)
  if world.hand is some(hand) {
    arcs += signs.hand(hand.at, hand.is_pushing, world.migration, scene)
  }

  pass.draw_quads(
    Buffer.of(arcs),
    :add,
    arc => arc.quad(scene),
    (pixel, arc) => arc.color_at(pixel.position_2d(), scene),
  )
}

fn draw_air(edit pass: RenderPass, world: World, scene: Scene) {
  pass.draw_quads(
    Buffer.of(world.effects.rings),
    :add,
    ring => ring.quad(scene),
    (pixel, ring) => ring.color_at(pixel.position_2d(), scene),
  )
  pass.draw_quads(
    Buffer.of(world.effects.puffs),
    :alpha,
    puff => puff.quad(scene),
    (pixel, puff) => puff.color_at(pixel.uv, scene),
  )
  pass.draw_quads(
    Buffer.of(snow.flakes),
    :alpha,
    flake => snow.quad(flake, scene),
    (pixel, _) => snow.color_at(pixel.uv, scene),
  )
}

// Darkens the corners, and lets bright colors fade gently to white.
fn develop(picture: Texture, uv: Vec2) -> Rgb {
  vignette = 1.12 - (uv - vec2(0.5, 0.5)).length_squared() * 0.8
  (picture.sample(uv).rgb() * vignette).map(amount => 1 - exp(amount * -1.35))
}
