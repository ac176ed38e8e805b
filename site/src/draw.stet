// Draws the world, from the depths up.
import browser
import gpu
import graphics { Frame, RenderPass, Texture }
import shading { Rgb, black, exp, transparent, vec2 }
import ./picture/ice
import ./picture/shore
import ./picture/pools { Opening }
import ./picture/scene { Scene }
import ./picture/water
import ./world { World }

pub fn draw(world: World, canvas: HTMLCanvasElement) {
  var frame = Frame.new(canvas)
  view = world.camera.view()
  scene = Scene(F32(world.time), view, view.size.x / F32(frame.width))
  openings = frame.render_to_texture(frame.width, frame.height, transparent, (edit pass) => {
    pass.camera = view
    pass.draw_quads(
      gpu.Buffer.of(world.pools.all()),
      :max,
      pool => pool.quad(),
      (pixel, pool) => pool.map_at(pixel.position_2d()),
    )
  })

  picture = frame.render_to_texture(frame.width, frame.height, transparent, (edit pass) => {
    pass.camera = view
    draw_surface(edit pass, world, scene, openings)
  })

  frame.render_to_screen(black, (edit pass) => pass.fill(pixel => {
    vignette = 1.12 - (pixel.uv - vec2(0.5, 0.5)).length_squared() * 0.75
    (pixel.sample(picture, pixel.uv).rgb() * vignette).map(film_curve)
  }))
}

// Lets bright colors fade gently to white.
fn film_curve(amount: F32) -> F32 { 1 - exp(amount * -1.35) }

fn draw_surface(edit pass: RenderPass, world: World, scene: Scene, openings: Texture) {
  pass.fill(
    pixel => water.color_at(pixel.position_2d(), Opening.of(openings.sample(pixel.uv)), scene)
  )
  pass.draw_quads(
    gpu.Buffer.of(world.floes),
    :premultiplied,
    floe => floe.quad(),
    (pixel, floe) => {
      at = pixel.position_2d()
      ice.color_at(floe, at, Opening.of(openings.sample(scene.uv(at))), scene)
    },
  )
  pass.draw_quads(
    gpu.Buffer.of(shore.both),
    :premultiplied,
    land => land.quad(),
    (pixel, _) => shore.color_at(pixel.position_2d(), scene),
  )
}
