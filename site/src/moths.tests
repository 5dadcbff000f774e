import shading { vec2 }
import ./carving { Sketch }
import ./test_caves { Box, cave_of, cell, hall }

fn moth_at(x: F32, y: F32) -> Moth { Moth { haunt: vec2(x, y), place: vec2(x, y), phase: 0 } }

test "a ripple lights a moth that it reaches, but not one that's behind rock" {
  var around = Air(cave_of([Box { ..hall, right: 140 }, Box { ..hall, left: 143 }]))
  var moths = Moths { free: [moth_at(100, 130), moth_at(152, 130)] }
  expect moths.quarry(vec2(130, 130)) is none

  around.click(cell(130, 130))
  for _ in 0..60 {
    around.tick()
    moths.step(around, vec2(130, 130), 0, 1.0 / 120.0)
  }

  expect moths.free[0].glow > 0.8 and moths.free[1].glow == 0
  expect moths.quarry(vec2(130, 130)) == moths.free[0].place
}

test "a moth that the bird comes near is caught, and follows it" {
  around = Air(cave_of([hall]))
  var moths = Moths { free: [moth_at(100, 130), moth_at(180, 130)] }
  for k in 0..200 {
    bird = vec2(90 + F32(k) / 4, 130)
    moths.step(around, bird, 0, 1.0 / 60.0)
    moths.follow(bird, 1.0 / 60.0)
  }

  expect moths.free.size == 1 and moths.caught.size == 1
  expect 128 < moths.caught[0].place.x < 136
}

test "the moth that was caught last is the first to be freed, and counts once however often it's caught" {
  around = Air(cave_of([hall]))
  var moths = Moths { free: [moth_at(100, 130), moth_at(180, 130), moth_at(140, 50)] }
  moths.free_latest(0)
  expect moths.free.size == 3 and moths.ever_caught() == 0

  moths.step(around, vec2(180, 130), 0, 0.01)
  for _ in 0..3 {
    moths.step(around, vec2(102, 130), 0, 0.01)
    expect moths.caught.size == 2 and moths.ever_caught() == 2
    moths.follow(vec2(150, 200), 0.1)
    moths.free_latest(0)
    expect moths.caught.map(moth => moth.haunt) == [vec2(180, 130)] and moths.ever_caught() == 2
    freed = moths.free.first_where(moth => moth.haunt == vec2(100, 130)) else never
    expect (freed.place - freed.haunt).length() <= 5 and freed.glow == 0 and not freed.is_noticed
  }
}

// Whether each moth keeps to open air for a minute, which takes it all round its haunt.
fn keep_out_of_rock(layout: Layout) -> Bool {
  Moths(layout).free.all(moth => {
    List
      .filled_by(600, k => moth.place_at(F32(k) / 10))
      .all(place => layout.cave.is_open(grid.cell_at(place)))
  })
}

test "no moth flutters into rock in a cave whose walls are nearer than its depths say" {
  expect keep_out_of_rock(carving.carve(1058))
}

test "no moth flutters into rock, however rough the depths are" (x: u8, y: u8) {
  room = Box { left: 120, top: 120, right: 160 + x % 40, bottom: 140 + y % 40 }
  depths = List<F32>.filled_by(grid.cell_count, at => if room.has(at) { -12 } else { 1 })
  start = cell(130, 130)
  layout = Layout(Sketch { depths, start, nest: cell(300, 130), chambers: [vec2(150, 140)] })
  expect Moths(layout).count() == 2 and keep_out_of_rock(layout)
}
