import shading { vec2 }
import ./grid
import ./hunt { Score }
import ./search
import ./test_caves { cave_of, cell, hall, layout_of }
import ./test_games { guided, left_alone, play }

fn game_in_hall(nest: grid.Cell) -> Game {
  world = World(layout_of(cave_of([hall]), nest: nest))
  Game { number: 1, camera: Camera(world.bird.place), world }
}

test "the bird goes to the place in the cave that's under the pointer" {
  var game = game_in_hall(cell(230, 230))
  game.point(vec2(0.6, 0.4))
  play(edit game, 5s, guided)

  // The window is 216 cells by 135.
  expect (game.world.bird.place - vec2(130.5 + 21.6, 130.5 - 13.5)).length() < 1
}

test "slow motion runs at a quarter of the speed" {
  var game = game_in_hall(cell(230, 230))
  play(edit game, 2s, Settings { is_slow: true })
  expect (game.world.time() - 0.5).abs() < 0.01
}

test "after a rest at home, it goes on to the next cave only if it flies itself" {
  flies_itself = each(true, false)
  var game = game_in_hall(cell(135, 130))
  play(edit game, 11s, Settings { flies_itself })
  expect game.number == 1 and game.world.homecoming is not none
  play(edit game, 2s, Settings { flies_itself })
  expect game.number == (if flies_itself { 2 } else { 1 })
}

test "any cave can be begun afresh, and after 9999 comes 1" {
  set_time_limit(2m)
  var game = Game(9999)
  play(edit game, 1s, left_alone)
  expect not game.world.chart.arcs.is_empty()
  game.go_to(9999)
  expect game.number == 9999 and game.world.chart.arcs.is_empty() and game.world.time() == 0
  game.next_cave()
  expect game.number == 1 and game.world.bird.place == vec2(61.5, 178.5)
}

// ## Hunts

// The nest is 40 cells east of the start, and the bird has been sent there.
fn hunt_in_hall() -> Game {
  var game = game_in_hall(cell(170, 130))
  game.start_hunt()
  game.world.send_to(game.world.nest())
  game
}

test "a hunt's result is fixed at the nest, and is the same in slow motion" {
  set_time_limit(4m)
  var game = hunt_in_hall()
  score = Score { moths: 0, clicks: 1, knocks: 0, seconds: 2 }
  play(edit game, 2s, guided)
  expect game.world.score() is none
  play(edit game, 1s, guided)
  expect game.world.score() == score

  game.click()
  game.world.send_to(vec2(400, 130))
  play(edit game, 60s, guided)
  expect game.world.bird.place.x > 235 and game.world.clicks == 2
  expect game.world.score() == score and game.world.hunt?.knocks == 0

  game.start_hunt()
  game.world.send_to(game.world.nest())
  play(edit game, 12s, Settings { ..guided, is_slow: true })
  expect game.world.score() == score
}

test "a result has the moths that were carried home, and every click and knock on the way" {
  set_time_limit(8m)
  layout = carving.carve(1)
  var game = Game(1)
  game.start_hunt()

  // It catches two moths, and loses one on the rock.
  for goal in [vec2(67.5, 202.5), vec2(91.5, 196.5)] {
    game.world.send_to(goal)
    play(edit game, 5s, guided)
    game.click()
  }

  game.world.send_to(vec2(91.5, 100))
  play(edit game, 3s, guided)

  // Then it takes the shortest way home that keeps well clear of the rock.
  distances = search.distances_from(layout.nest, at => layout.depths[at] < -7)
  while game.world.homecoming is none and game.world.time() < 120 {
    ahead = grid.cells_around(game.world.bird.place, 6).min_by(at => distances[at] else 9999)
    game.world.send_to(grid.middle_of(ahead else never))
    game.world.step()
  }

  world = game.world
  expect world.moths.caught.size == world.moths.ever_caught() - 1 > 0
  seconds = world.time().floor().to_int() else never
  expect world.score() == Score { moths: world.moths.caught.size, clicks: 3, knocks: 1, seconds }
}

test "a hunt gives the logbook one entry, in the frame in which it reaches the nest" {
  var game = hunt_in_hall(), entries = List<Entry>()
  for _ in 0..80 {
    if game.advance(0.05, guided) is some(entry) { entries.push(entry) }
    expect entries.is_empty() == (game.world.homecoming is none)
  }

  expect entries == [Entry { cave: 1, score: Score { moths: 0, clicks: 1, knocks: 0, seconds: 2 } }]
}

const aided = [left_alone, Settings { ..guided, shows_rock: true }]

test "letting it fly or showing the rock, even for a frame, ends a hunt for good" {
  var game = hunt_in_hall()
  play(edit game, 1s, guided)
  expect not game.has_given_up()
  game.advance(0.001, aided[each(0, 1)])
  play(edit game, 3s, guided)
  expect game.has_given_up() and game.world.homecoming is not none and game.world.score() is none
  expect game.world.clicks > 1 and game.world.clicks_left() is none

  game.next_cave()
  expect game.world.hunt is none and not game.has_given_up()
}

test "after the nest, neither takes the result away, and the next cave is a hunt" {
  set_time_limit(2m)
  var game = hunt_in_hall()
  play(edit game, 3s, guided)
  play(edit game, 1s, aided[each(0, 1)])
  expect game.world.score() is not none and not game.has_given_up()
  game.next_cave()
  expect game.number == 2 and game.world.clicks_left() == 11 and game.lamp == 0
}
