// Makes up a cave from a seed: chambers with pillars in them, the tunnels between, and one chamber
// that no tunnel reaches.
import random { Rng }
import shading { Vec2, direction, noise, saturate, vec2 }
import ./cave { Cave }
import ./grid { Cell, cell_count }
import ./search { distances_from }

// The grid is divided into plots, and each has one chamber.
const columns = 4
const rows = 2
const plot: Vec2 = vec2(F32(grid.width - 16) / columns, F32(grid.height - 16) / rows)

// The points within `radius` of a line. A chamber or a pillar is a short, fat one.
data Capsule { from: Vec2, to: Vec2, radius: F32 }

fn Capsule.middle(self) -> Vec2 { @from.mix(@to, 0.5) }

// It's negative inside.
fn Capsule.distance(self, place: Vec2) -> F32 {
  line = @to - @from
  along = saturate((place - @from).dot(line) / max(line.length_squared(), 0.01))
  (place - @from - line * along).length() - @radius
}

// `depths` says roughly how deep in the rock each cell is, and is negative in the open. `reach`
// says of each cell whether air can get there from the start.
pub type Layout {
  pub readonly cave: Cave,
  pub readonly depths: List<F32>,
  pub readonly start: Cell,
  pub readonly nest: Cell,
  pub readonly chambers: List<Vec2>,
  pub readonly sealed_chamber: Vec2,
  pub readonly reach: ProofOnly<List<Bool>>,
} where cave.has_room(start) and depths.size == cell_count
  // The rock that's drawn is the rock that stops the air and the bird.
  claim every cell in 0..cell_count { @cave.is_open(cell) == (@depths[cell] < 0) }
  // Unbroken rock lies between the start and the sealed chamber.
  claim @cave.walls_off(@reach) and @reach[@start] and not @reach[grid.cell_at(@sealed_chamber)]

// A cave that's shaped by hand. Moths live around the middles of its `chambers`.
pub data Sketch { depths: List<F32>, start: Cell, nest: Cell, chambers: List<Vec2> = [] }

pub fn Layout.new(take sketch: Sketch) -> Layout {
  require sketch.depths.size == cell_count
  require every cell in 0..cell_count { not (grid.is_on_border(cell) and sketch.depths[cell] < 0) }

  Sketch { depths, start, nest, chambers } = take sketch
  cave = Cave(cell => depths[cell] < 0)
  drafts = drafts_from(start, cave)

  // No chamber has crystals, since the first cell is rock.
  Layout {
    cave,
    depths,
    start,
    nest,
    chambers,
    sealed_chamber: grid.middle_of(0),
    reach: proof_only(reached(drafts)),
  }
}

// Rough walls can pinch a tunnel shut or break into the sealed chamber, so this tries until they
// don't.
pub fn carve(seed: Int) -> Layout {
  var rng = random.new(seed)
  loop {
    if attempt(edit rng) is some(layout) { return layout }
  }
}

fn attempt(edit rng: Rng) -> Layout? {
  // The bird starts in one corner, and another is sealed, which leaves the rest side by side.
  [first, sealed] =
    rng.sample([0, columns - 1, columns * (rows - 1), columns * rows - 1], 2) else never
  var chambers = List<Capsule>()
  for k in 0..columns * rows { chambers.push(chamber(edit rng, k, is_small: k == sealed)) }
  tunnels = dig_tunnels(edit rng, chambers, sealed)
  pillars = raise_pillars(edit rng, chambers, tunnels)
  depths = sculpt(chambers + tunnels, pillars, grain: direction(between(edit rng, 0, 6)) * 500)
  cave = Cave(cell => depths[cell] < 0)

  start = grid.cell_at(chambers[first].middle())
  sealed_chamber = chambers.remove(sealed).middle()
  middles = chambers.map(each => each.middle())
  if not cave.has_room(start) { return none }
  flights = distances_from(start, cell => cave.has_room(cell))
  if middles.any(middle => flights[grid.cell_at(middle)] is none) { return none }
  drafts = drafts_from(start, cave)
  if drafts[grid.cell_at(sealed_chamber)] is not none { return none }

  farthest = try middles.max_by(middle => flights[grid.cell_at(middle)] else 0)
  Layout {
    cave,
    depths,
    start,
    nest: grid.cell_at(farthest),
    chambers: middles,
    sealed_chamber,
    reach: proof_only(reached(drafts)),
  }
}

// How far air has to go to each cell.
fn drafts_from(start: Cell, cave: Cave) -> List<Int?> {
  claim result.size == cell_count and result[start] is not none
  claim if cave.is_open(start) { cave.walls_off(reached(result)) }

  distances_from(start, cell => cave.is_open(cell))
}

spec fn reached(distances: [Int?]) -> [Bool] { distances.map(distance => distance is not none) }

fn between(edit rng: Rng, low: F32, high: F32) -> F32 { low + F32(rng.float()) * (high - low) }

fn chamber(edit rng: Rng, number: Int, is_small: Bool = false) -> Capsule {
  shift = vec2(between(edit rng, -6, 6), between(edit rng, -10, 10))
  middle = (vec2(F32(number % columns), F32(number / columns)) + 0.5) * plot + shift + 8
  stretch = direction(between(edit rng, 0, 6.3)) * vec2(9, 16)
  radius = if is_small { 18 } else { between(edit rng, 27, 37) }
  Capsule { from: middle - stretch, to: middle + stretch, radius }
}

// Joins neighboring chambers in a random order, unless there's already a way between them.
fn dig_tunnels(edit rng: Rng, chambers: [Capsule], sealed: Int) -> List<Capsule> {
  var pairs = List<(Int, Int)>()
  for k in 0..chambers.size {
    if k % columns < columns - 1 { pairs.push((k, k + 1)) }
    if k + columns < chambers.size { pairs.push((k, k + columns)) }
  }

  rng.shuffle(edit pairs)
  var groups = List.filled_by(chambers.size, k => k), tunnels = List<Capsule>()
  for (a, b) in pairs {
    (kept, merged) = (groups[a], groups[b])
    if a == sealed or b == sealed or kept == merged { continue }
    groups = groups.map(group => if group == merged { kept } else { group })
    tunnels.extend(crooked_tunnel(edit rng, chambers[a].middle(), chambers[b].middle()))
  }

  tunnels
}

fn crooked_tunnel(edit rng: Rng, from: Vec2, to: Vec2) -> List<Capsule> {
  bend = from.mix(to, 0.5) + (to - from).perpendicular() * between(edit rng, -0.24, 0.24)
  radius = between(edit rng, 12, 15)
  [Capsule { from, to: bend, radius }, Capsule { from: bend, to, radius }]
}

// A pillar leaves a way past it: it stands off each tunnel's line, and away from other pillars.
fn raise_pillars(edit rng: Rng, chambers: [Capsule], tunnels: [Capsule]) -> List<Capsule> {
  var pillars = List<Capsule>()
  for chamber in chambers {
    for _ in 0..5 {
      away = direction(between(edit rng, 0, 6.3)) * (chamber.radius * between(edit rng, 0.5, 0.75))
      (foot, radius) = (chamber.middle() + away, between(edit rng, 3, 6.5))
      is_in_the_way = tunnels.any(tunnel => tunnel.distance(foot) + tunnel.radius < radius + 5)
        or pillars.any(other => other.distance(foot) < radius + 15)
      if not is_in_the_way { pillars.push(Capsule { from: foot, to: foot, radius }) }
    }
  }

  pillars
}

// Noise bends and roughens the shapes. `grain` picks the part of the noise that this cave uses.
fn sculpt(hollows: [Capsule], pillars: [Capsule], grain: Vec2) -> List<F32> {
  claim result.size == cell_count
  claim every cell in 0..cell_count { not (grid.is_on_border(cell) and result[cell] < 0) }

  List.filled_by(cell_count, cell => {
    place = grid.middle_of(cell)
    sway = vec2(noise(place / 28 + grain), noise(place / 28 - grain)) - 0.5
    bent = place + sway * 18
    var depth: F32 = 99
    for hollow in hollows { depth = min(depth, hollow.distance(bent)) }
    if depth < 4 {
      for pillar in pillars { depth = max(depth, -pillar.distance(place)) }
    }

    closed_in(depth + (noise(place / 9 + grain) - 0.5) * 4, cell)
  })
}

// No hollow comes within four cells of the grid's edge.
fn closed_in(depth: F32, cell: Cell) -> F32 {
  claim not (grid.is_on_border(cell) and result < 0)

  to_border = distance_to_border(grid.middle_of(cell))
  prove if grid.is_on_border(cell) { to_border <= 1 }
  max(depth, 4 - to_border)
}

fn distance_to_border(place: Vec2) -> F32 {
  min(min(place.x, grid.width - place.x), min(place.y, grid.height - place.y))
}
