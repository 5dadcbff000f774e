import shading { vec2 }
import ./carving { Sketch }
import ./game { Settings }
import ./grid
import ./route
import ./search
import ./test_caves { Box, cell, hall, short_wall, sketch_of }
import ./test_games { frame, guided, left_alone, play }
import ./world { step_seconds }

const start: Vec2 = vec2(130.5, 130.5)
const nest: Vec2 = vec2(170.5, 130.5)

fn hunt_in(rooms: [Box], pillars: [Box] = [], home: Vec2 = nest) -> Game {
  var game =
    Game(1, sketch: Sketch { ..sketch_of(rooms, pillars: pillars), nest: grid.cell_at(home) })
  game.start_hunt()
  game
}

fn send(edit game: Game, goal: Vec2) {
  game.point((goal - game.view().top_left) / game.view().size)
}

// The page asks for the line in every frame. This returns the last.
fn line_after(
  edit game: Game,
  edit hint: Hint,
  time: Duration,
  settings: Settings = guided,
) -> ignorable List<Vec2> {
  var line = List<Vec2>()
  for _ in 0..time.ms() / frame.ms() {
    play(edit game, frame, settings)
    line = hint.line(game, true)
  }

  line
}

fn length_of(line: [Vec2]) -> F32 {
  var length: F32 = 0
  for k in 1..line.size { length += (line[k] - line[k - 1]).length() }
  length
}

// The place that's this far along a line, or its end.
fn along(line: [Vec2], far: F32) -> Vec2 {
  leg = line[1] - line[0]
  if far < leg.length() { return line[0] + leg * (far / leg.length()) }
  if line.size == 2 { line[1] } else { along(line[1..], far - leg.length()) }
}

fn clearance(line: [Vec2], wall: Box) -> F32 {
  List.filled_by(1000, k => wall.distance(along(line, length_of(line) * F32(k) / 999))).min()
    else never
}

test "across an open room the line is straight, from wherever the bird has got to" {
  set_time_limit(2m)
  var game = hunt_in([hall]), hint = Hint()
  expect line_after(edit game, edit hint, 3s) == [start, nest]
  expect hint.line(game, false).is_empty()

  send(edit game, vec2(130.5, 100.5))
  for _ in 0..120 {
    expect line_after(edit game, edit hint, frame) == [game.world.bird.place, nest]
  }

  expect (game.world.bird.place - vec2(130.5, 100.5)).length() < 0.1
}

test "it goes round a wall that has been heard, with room for the bird" {
  set_time_limit(2m)
  var game = hunt_in([hall], pillars: [short_wall]), hint = Hint()
  line = line_after(edit game, edit hint, 2s)
  expect line[0] == start and line.last() == nest
  expect clearance(line, short_wall) > 5 and length_of(line) < 70
}

test "it bends within a second of a wall's echo, and not before it, even in slow motion" {
  set_time_limit(2m)
  is_slow = each(false, true)
  var game = hunt_in([hall], pillars: [short_wall]), hint = Hint()
  loop {
    line = line_after(edit game, edit hint, frame, settings: Settings { ..guided, is_slow })
    if game.world.chart.arcs.first() is some(arc) {
      expect game.world.time() < arc.painted_at + 1
      if line.size > 2 { return }
    } else {
      expect line == [start, nest] and game.world.time() < 1
    }
  }
}

// It's 70 cells from the start, which is out of earshot.
const far_wall = Box { left: 200, top: 125, right: 202, bottom: 136 }
const far_nest: Vec2 = vec2(225.5, 130.5)

test "it knows nothing of a wall until the bird has clicked near it, or touched it" {
  set_time_limit(4m)
  var game = hunt_in([hall], pillars: [far_wall], home: far_nest), hint = Hint()
  send(edit game, vec2(180.5, 130.5))
  expect line_after(edit game, edit hint, 6s).size == 2
  if each(true, false) {
    game.click()
  } else {
    send(edit game, far_nest)
    while game.world.hunt?.knocks == 0 { line_after(edit game, edit hint, frame) }
    send(edit game, vec2(180.5, 130.5))
    expect game.world.chart.arcs.is_empty()
  }

  expect clearance(line_after(edit game, edit hint, 2s), far_wall) > 2
}

// The nest is in a second room, and a tunnel that's out of earshot may lead round to it.
const first_room = Box { left: 100, top: 40, right: 160, bottom: 160 }
const second_room = Box { left: 190, top: 40, right: 250, bottom: 160 }
const far_tunnel = Box { left: 150, top: 40, right: 200, bottom: 62 }

test "it doesn't give away a tunnel that has returned no echo, and still reaches the nest" {
  set_time_limit(2m)
  var open = hunt_in([first_room, second_room, far_tunnel], home: far_nest), one = Hint()
  var shut = hunt_in([first_room, second_room], home: far_nest), other = Hint()
  for _ in 0..60 {
    expect line_after(edit open, edit one, frame) == line_after(edit shut, edit other, frame)
  }

  line = other.line(shut, true)
  expect line.size > 2 and line[0] == start and line.last() == far_nest
}

test "it makes no detour for a moth, even while the bird chases one" {
  set_time_limit(2m)
  var game = Game(1, sketch: Sketch {
    ..sketch_of([hall]),
    nest: cell(130, 100),
    start: cell(50, 100),
    chambers: [vec2(40, 130)],
  })

  var hint = Hint()
  line = line_after(edit game, edit hint, 2s, settings: left_alone)
  (bird, home) = (game.world.bird.place, game.world.nest())
  moth = game.world.moths.quarry(bird) else never
  expect (moth - bird).dot(home - bird) < 0 and (game.world.goal - bird).dot(home - bird) < 0
  expect line == [bird, home]
}

test "it goes at the nest for good, and a new cave's line owes nothing to the last one's" {
  set_time_limit(2m)
  var game = hunt_in([hall], pillars: [short_wall]), hint = Hint()
  expect line_after(edit game, edit hint, 2s).size > 2

  // The new hunt is at the same step, though the line hasn't been asked for meanwhile.
  game.start_hunt()
  send(edit game, vec2(130.5, 100.5))
  play(edit game, 2s, guided)
  expect hint.line(game, true) == Hint().line(game, true)

  for goal in [vec2(170.5, 100.5), nest, vec2(170.5, 160.5)] {
    send(edit game, goal)
    for _ in 0..80 {
      expect line_after(edit game, edit hint, frame).is_empty()
        == (game.world.homecoming is not none)
    }
  }

  expect game.world.homecoming is not none and (game.world.bird.place - nest).length() > 20
  game.start_hunt()
  expect hint.line(game, true) == [start, nest]
}

test "in each of caves 1 to 8, following the line gets the bird home" {
  set_time_limit(12m)
  var game = Game(each(1..=8)), hint = Hint()
  while line_after(edit game, edit hint, frame) is [_, ..] and game.world.time() < 120 {
    send(edit game, along(hint.line(game, true), 10))
  }

  expect game.world.homecoming is not none
}

test "in a real flight, it bends only near a wall that has been heard" {
  set_time_limit(4m)
  var game = Game(each(1, 2, 3)), hint = Hint(), bends = 0
  for _ in 0..50 {
    play(edit game, 1s, left_alone)
    if game.world.homecoming is not none { break }
    line = hint.line(game, true)
    walls = game.world.chart.arcs.filter(arc => not arc.is_ghost)

    // The pilot suspects rock for up to 21 cells from an arc's middle, and plans in steps of four.
    for bend in line[1..line.size - 1] {
      expect (walls.map(arc => (arc.middle() - bend).length()).min() else never) < 30
      bends += 1
    }
  }

  expect bends > 0
}

test "left alone in cave 1, the line bends at just these places after 10, 30 and 60 seconds" {
  set_time_limit(8m)
  var game = Game(1)
  for (seconds, bends) in [
    (10, "90.0 194.0, 98.0 202.0, 114.3 197.7, 127.9 183.0"),
    (30, "226.0 166.0, 230.0 150.0, 226.0 138.0"),
    (60, "377.8 72.6"),
  ] {
    while game.world.whole_seconds() < seconds { game.advance(step_seconds, left_alone) }
    expect game.world.steps == seconds * 120
    line = Hint().line(game, true)
    places = line[1..line.size - 1].map(bend => "{bend.x.to_fixed(1)} {bend.y.to_fixed(1)}")
    expect places.join(", ") == bends
  }
}

// ## Air that the bird has flown through

// Follows the line until the bird is home, and says whether that took no longer than this.
fn gets_home_within(edit game: Game, seconds: F32) -> Bool {
  var hint = Hint()
  deadline = game.world.time() + seconds
  while hint.line(game, true) is [_, ..] and game.world.time() < deadline {
    send(edit game, along(hint.line(game, true), 10))
    play(edit game, frame, guided)
  }

  game.world.homecoming is not none
}

test "back at the mouth of cave 3's last tunnel, the line runs east through it to the nest" {
  set_time_limit(8m)
  var game = Game(3)
  play(edit game, 2s, guided)
  for (x, y, seconds) in [
    (170, 188, 11), (230, 192, 6), (280, 188, 5), (282, 80, 9), (340, 74, 6), (296, 76, 5),
  ] {
    // A press clicks too, as it does on the page.
    if not game.world.ear.is_listening() { game.click() }
    send(edit game, vec2(F32(x), F32(y)))
    play(edit game, 1s * seconds, guided)
  }

  line = Hint().line(game, true)
  expect line.last() == vec2(389.5, 71.5) and length_of(line) < 110
  expect route.dots(line, 1).all(dot => game.world.layout.cave.is_open(grid.cell_at(dot)))
  expect gets_home_within(edit game, 12)
}

// Flies through these places. It sways this far to each side, which may take it into the rock.
fn fly_along(edit game: Game, places: [Vec2], sway: F32) {
  for k in 1..places.size {
    aside = (places[k] - places[k - 1]).normalize_or_zero().perpendicular()
    send(edit game, places[k] + aside * (sway * F32(k % 2 * 2 - 1)))
    play(edit game, 1s, guided)
  }
}

test "the line keeps to a tunnel that the bird has flown, however narrow it is or roughly it flew" {
  set_time_limit(12m)
  (half_width, sway) = (each(6, 9, 13), F32(each(0, 16)))
  tunnel = Box { left: 110, top: 130 - half_width, right: 240, bottom: 131 + half_width }
  var game = Game(1, sketch: Sketch { ..sketch_of([tunnel]), nest: cell(220, 130) })
  out = List.filled_by(11, k => start + vec2(F32(k * 7), 0))
  fly_along(edit game, out, sway)
  fly_along(edit game, [vec2(200, 130), vec2(210, 130), vec2(210, 130)], 0)
  fly_along(edit game, out.reversed(), sway)

  line = Hint().line(game, true)
  expect line[0].x < 145 and route.dots(line, 1).all(dot => tunnel.distance(dot) < 0)
  expect gets_home_within(edit game, 12)
}

// Takes the shortest way that keeps well clear of the rock, until it's this many moves from `to`.
fn fly_true(edit game: Game, to: grid.Cell, short_by: Int) {
  distances = search.distances_from(to, at => game.world.layout.depths[at] < -6)
  while (distances[game.world.bird.perch] else 9999) > short_by {
    expect game.world.time() < 120
    ahead = grid.cells_around(game.world.bird.place, 8).min_by(at => distances[at] else 9999)
    send(edit game, grid.middle_of(ahead else never))
    play(edit game, frame, guided)
  }
}

test "after turning back near the nest of a carved cave, following the line takes only seconds" {
  set_time_limit(12m)
  var game = Game(each(3, 5, 8, 12, 13, 25))
  nest_cell = game.world.layout.nest
  fly_true(edit game, nest_cell, short_by: 105)
  mouth = game.world.bird.perch
  fly_true(edit game, nest_cell, short_by: 45)
  fly_true(edit game, mouth, short_by: 2)
  expect gets_home_within(edit game, 12)
}
