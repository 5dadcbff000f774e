import shading { vec2 }
import ./grid
import ./test_caves { cave_of, cell, hall, layout_of }

const guided = Settings { flies_itself: false }

fn play(edit game: Game, seconds: Int, settings: Settings) {
  for _ in 0..seconds * 20 { game.advance(0.05, settings) }
}

fn game_in_hall(nest: grid.Cell) -> Game {
  world = World(layout_of(cave_of([hall]), nest: nest))
  Game { number: 1, camera: Camera(world.bird.place), world }
}

test "the bird goes to the place in the cave that's under the pointer" {
  var game = game_in_hall(cell(230, 230))
  game.point(vec2(0.6, 0.4))
  play(edit game, 5, guided)

  // The window is 216 cells by 135.
  expect (game.world.bird.place - vec2(130.5 + 21.6, 130.5 - 13.5)).length() < 1
}

test "slow motion runs at a quarter of the speed" {
  var game = game_in_hall(cell(230, 230))
  play(edit game, 2, Settings { is_slow: true })
  expect (game.world.time() - 0.5).abs() < 0.01
}

test "after a rest at home, it goes on to the next cave only if it flies itself" {
  flies_itself = each(true, false)
  var game = game_in_hall(cell(135, 130))
  play(edit game, 11, Settings { flies_itself })
  expect game.number == 1 and game.world.homecoming is not none
  play(edit game, 2, Settings { flies_itself })
  expect game.number == (if flies_itself { 2 } else { 1 })
}

test "any cave can be begun afresh, and after 9999 comes 1" {
  set_time_limit(2m)
  var game = Game(9999)
  play(edit game, 1, Settings {})
  expect not game.world.chart.arcs.is_empty()
  game.go_to(9999)
  expect game.number == 9999 and game.world.chart.arcs.is_empty() and game.world.time() == 0
  game.next_cave()
  expect game.number == 1 and game.world.bird.place == vec2(61.5, 178.5)
}
