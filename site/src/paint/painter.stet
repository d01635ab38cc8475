// Draws the world, from the ground up.
import browser
import gpu
import graphics { Frame, RenderPass }
import shading { black, rgba, white }
import ../river/current { step_seconds }
import ../river/folk { Walker }
import ../river/season { year_steps }
import ../river/valley
import ../river/villages { House }
import ../river/world { World }
import ../rules/grid { Cell }
import ./air
import ./arches
import ./buildings
import ./figures
import ./floes { Slab }
import ./land
import ./lens { Lens }
import ./maps { Maps }
import ./sandbags
import ./scene { Scene }
import ./sketch { Sketch }
import ./stream
import ./woods { Tree }
import ./works

// It holds all that's kept on the GPU, so that the world outlasts the loss of one.
// Nearer trees cover farther ones, so they're sorted once for each way that the picture can be
// turned.
pub type Painter { maps: Maps, trees: gpu.Buffer<Tree>, turned_trees: gpu.Buffer<Tree> }

pub fn Painter.new() -> Painter {
  trees = woods.plant()
  Painter {
    maps: Maps(),
    trees: gpu.Buffer.of(trees.sorted_by(tree => tree.at.y)),
    turned_trees: gpu.Buffer.of(trees.sorted_by(tree => tree.at.x)),
  }
}

// The cell that the player is pointing at, and any run of bags that's half chosen.
pub data Aim { cell: Cell?, is_for_post: Bool, run: List<Cell>, is_refused: Bool }

// The picture is of the moment `lag` seconds before the world's latest step.
pub fn Painter.draw(self, canvas: HTMLCanvasElement, world: World, lens: Lens, aim: Aim, lag: F32) {
  @maps.update(world)
  frame = Frame.new(canvas)

  // An F32 can't time an animation for hours on end, so its clock starts again every ten years.
  time = F32(world.steps % (10 * year_steps)) * step_seconds - lag
  scene = Scene(lens, lens.camera.size.x / F32(frame.width), world.season(), time)
  frame.render_to_screen(black, (edit pass) => {
    pass.camera = lens.camera
    @draw_ground(edit pass, scene)
    draw_slabs(edit pass, floes.slabs(world.ice, lag, scene), scene)
    draw_trees(edit pass, if lens.is_turned { @turned_trees } else { @trees }, scene)
    draw_villages(edit pass, world, scene)
    draw_over_bags(edit pass, world, scene)
    draw_works(edit pass, world, scene)
    draw_arches(edit pass, world, scene)
    draw_air(edit pass, world, scene)
    draw_marks(edit pass, world.digger.target, aim, scene)
  })
}

fn Painter.draw_ground(self, edit pass: RenderPass, scene: Scene) {
  pass.fill(pixel => {
    spot = @maps.spot(scene.lens.turn(pixel.position_2d()))
    stream.over(land.color(spot, scene), spot, scene)
  })
}

fn draw_slabs(edit pass: RenderPass, slabs: [Slab], scene: Scene) {
  buffer = gpu.Buffer.of(slabs)
  pass.draw_quads(
    buffer,
    :alpha,
    slab => slab.slush_quad(),
    (pixel, slab) => slab.slush_at(pixel.position_2d(), pixel.uv, scene),
  )
  pass.draw_quads(
    buffer,
    :premultiplied,
    slab => slab.quad(),
    (pixel, slab) => slab.color_at(pixel.position_2d(), scene),
  )
}

fn draw_trees(edit pass: RenderPass, trees: gpu.Buffer<Tree>, scene: Scene) {
  pass.draw_quads(
    trees,
    :alpha,
    tree => tree.shadow_quad(scene),
    (pixel, _) => woods.shadow_at(pixel.uv),
  )
  pass.draw_quads(
    trees,
    :premultiplied,
    tree => tree.quad(scene),
    (pixel, tree) => tree.color_at(pixel.position_2d(), scene),
  )
}

type Standing = house(House) | bag(Cell) | walker(Walker, Size)

fn draw_villages(edit pass: RenderPass, world: World, scene: Scene) {
  var sketch = Sketch(scene)
  buildings.add_bridge(edit sketch)
  var standing = world.houses.map(house => (valley.center_of(house.cell), Standing.house(house)))
  for cell in world.bags.laid { standing.push((valley.center_of(cell), :bag(cell))) }
  for number, walker in world.folk.walkers { standing.push((walker.at, :walker(walker, number))) }

  // Whatever stands lower in the picture is in front.
  for (_, thing) in standing.sorted_by(((at, _)) => scene.lens.turn(at).y) {
    match thing {
      :house(house) => buildings.add_house(edit sketch, house)
      :bag(cell) => sandbags.add_stack(edit sketch, cell, world.bags)
      :walker(walker, number) => figures.add_walker(edit sketch, walker, number)
    }
  }

  draw_sketch(edit pass, sketch)
}

// The laid bags stand among the houses. This is what goes over both.
fn draw_over_bags(edit pass: RenderPass, world: World, scene: Scene) {
  var sketch = Sketch(scene)
  for cell in world.bags.laid {
    sandbags.add_ghost(edit sketch, cell)
    if sandbags.spill_over(cell, world) is some(way) { sandbags.add_spill(edit sketch, cell, way) }
  }

  // A pool stays while the river tops it up, so that it doesn't flicker with the ripples.
  for house in world.houses {
    if house.is_awash(world.water) and house.is_shut_off(world.valley, world.bags) {
      sandbags.add_pool(edit sketch, house.cell)
    }
  }

  for cell in world.bags.ordered { sandbags.add_outline(edit sketch, cell) }
  sandbags.add_builder(edit sketch, world)
  draw_sketch(edit pass, sketch)
}

fn draw_arches(edit pass: RenderPass, world: World, scene: Scene) {
  links = gpu.Buffer.of(arches.links(world, scene))
  pass.draw_quads(
    links,
    :alpha,
    link => link.quad(),
    (pixel, link) => link.border_at(pixel.position_2d(), scene),
  )
  pass.draw_quads(
    links,
    :alpha,
    link => link.quad(),
    (pixel, link) => link.color_at(pixel.position_2d(), scene),
  )
}

fn draw_works(edit pass: RenderPass, world: World, scene: Scene) {
  var sketch = Sketch(scene)
  for post in world.ice.footings.posts { works.add_post(edit sketch, post) }
  if folk.is_wet(world.digger.at, world.water) { works.add_wash(edit sketch, world.digger) }
  works.add_digger(edit sketch, world.digger)
  draw_sketch(edit pass, sketch)
  draw_slabs(edit pass, floes.load(world.ice, works.bucket_place(sketch, world.digger)), scene)
}

fn draw_marks(edit pass: RenderPass, target: Cell?, aim: Aim, scene: Scene) {
  var sketch = Sketch(scene)
  if target is some(cell) { works.add_frame(edit sketch, cell, rgba(1, 0.6, 0.02, 1)) }
  for cell in aim.run {
    works.add_frame(
      edit sketch,
      cell,
      if aim.is_refused { rgba(1, 0.06, 0.03, 1) } else { white.opaque() },
    )
  }

  if aim.cell is some(cell) {
    works.add_frame(edit sketch, cell, white.opaque())
    if aim.is_for_post { works.add_reach(edit sketch, cell) }
  }

  draw_sketch(edit pass, sketch)
}

fn draw_air(edit pass: RenderPass, world: World, scene: Scene) {
  var sketch = Sketch(scene)
  for crack in world.jams.cracks {
    air.add_crack(
      edit sketch,
      valley.center_of(crack.cell),
      F32(world.steps - crack.at) * step_seconds,
    )
  }

  air.add_geese(edit sketch)
  air.add_snowfall(edit sketch, world.season().snowfall())
  draw_sketch(edit pass, sketch)
}

fn draw_sketch(edit pass: RenderPass, sketch: Sketch) {
  scene = sketch.scene
  pass.draw_quads(
    gpu.Buffer.of(sketch.shapes),
    :premultiplied,
    shape => shape.quad(scene),
    (pixel, shape) => shape.color_at(pixel.position_2d(), scene),
  )
}
