// Proofs that the map gives nothing away. Each plays two worlds side by side, and shows that their
// maps stay the same.
part of world

// These return optionals so that a claim can speak of just the calls that return.
fn stepped(before: World) -> World? {
  var after = before
  after.step()
  after
}

// ## Any two caves

spec fn remember_the_same(one: World, other: World) -> Bool {
  identical(one.chart, other.chart) and identical(one.ear, other.ear) and one.steps == other.steps
}

// The caves may differ in any way, as by a chamber that's open but hasn't returned an echo yet. If
// the birds perch and click alike, and feel the same there, they paint the same.
pub proof fn only_what_is_felt_is_painted(one: World, other: World) {
  require remember_the_same(one, other) and one.clicks == other.clicks
  claim if stepped(one) is some(a) and stepped(other) is some(b) {
    perch = a.bird.perch
    if b.bird.perch == perch
        and a.clicks == b.clicks
        and one.air.feel(perch) == other.air.feel(perch)
        and a.air.feel(perch) == b.air.feel(perch) {
      remember_the_same(a, b)
    }
  }
}

spec fn know_the_same(one: World, other: World) -> Bool {
  remember_the_same(one, other)
    and identical(one.pilot, other.pilot)
    and identical(one.trail, other.trail)
    and identical(one.bird, other.bird)
    and one.layout.nest == other.layout.nest
}

// Whatever the caves and their moths are like, birds that know the same are shown the same way.
pub proof fn only_what_is_known_is_shown(one: World, other: World) {
  require know_the_same(one, other)
  claim identical(one.bends_to_nest(), other.bends_to_nest())
}

// Birds go on knowing the same while they fly alike, and touch and feel the same. One that flies
// by itself chases moths, so then those have to be alike too.
pub proof fn only_what_is_felt_is_known(one: World, other: World) {
  require know_the_same(one, other) and one.clicks == other.clicks
  require one.is_guided == other.is_guided and identical(one.goal, other.goal)
  require one.is_guided or identical(one.moths, other.moths)
  require (one.homecoming is none) == (other.homecoming is none)
  require one.air.cave.room_under(one.bird.perch) == other.air.cave.room_under(one.bird.perch)
  claim if stepped(one) is some(a) and stepped(other) is some(b) {
    perch = a.bird.perch
    if a.clicks == b.clicks
        and one.air.feel(perch) == other.air.feel(perch)
        and a.air.feel(perch) == b.air.feel(perch) {
      know_the_same(a, b)
    }
  }
}

// ## Caves that differ only beyond unbroken rock

// All that's within reach of the start is the same. The rest may be anything.
spec fn are_twins(one: World, other: World) -> Bool {
  one.layout.reach == other.layout.reach
    and one.layout.nest == other.layout.nest
    and walled_off.are_alike(one.air, other.air, one.layout.reach)
    and remember_the_same(one, other)
    and identical(one.bird, other.bird)
    and identical(one.moths, other.moths)
    and identical(one.pilot, other.pilot)
    and identical(one.trail, other.trail)
    and identical(one.goal, other.goal)
    and identical(one.hunt, other.hunt)
    and one.clicks == other.clicks
    and one.is_guided == other.is_guided
    and (one.homecoming is none) == (other.homecoming is none)
}

// Moths are placed by the depths, and can lure the bird, so they have to start alike too.
pub proof fn start_as_twins(one: Layout, other: Layout, is_hunt: Bool) {
  require one.reach == other.reach and one.start == other.start and one.nest == other.nest
  require every cell in 0..grid.cell_count {
    if one.reach[cell] { one.cave.carries[cell] == other.cave.carries[cell] }
  }

  require identical(Moths(one), Moths(other))
  claim if begun(one, is_hunt) is some(a) and begun(other, is_hunt) is some(b) { are_twins(a, b) }

  walled_off.starts_alike(one.cave, other.cave, one.reach)
  walled_off.stays_alike_after_a_click(Air(one.cave), Air(other.cave), one.reach, one.start)
}

fn begun(layout: Layout, is_hunt: Bool) -> World? { World(layout, is_hunt: is_hunt) }

// Each way that other modules can change a world.
pub type Move = step | send_to(Vec2) | let_go | give_up_hunt | ask_for_click

fn played(take world: World, move: Move) -> World? {
  match move {
    :step => return stepped(world)
    :send_to(goal) => world.send_to(goal)
    :let_go => world.let_go()
    :give_up_hunt => world.give_up_hunt()
    :ask_for_click => world.ask_for_click()
  }

  world
}

pub proof fn stay_twins(one: World, other: World, move: Move) {
  require are_twins(one, other)
  claim if played(one, move) is some(a) and played(other, move) is some(b) { are_twins(a, b) }

  twins_step(one, other)
  twins_click(one, other)
}

pub proof fn twins_are_shown_the_same_way(one: World, other: World) {
  require are_twins(one, other)
  claim identical(one.bends_to_nest(), other.bends_to_nest())
}

// ## The proof, for each phase of a step

proof fn twins_step(one: World, other: World) {
  require are_twins(one, other)
  claim if stepped(one) is some(a) and stepped(other) is some(b) { are_twins(a, b) }

  // Both steps come apart into the same phases.
  step_has_phases(one)
  step_has_phases(other)
  twins_go_through_phases(one, other)
}

proof fn step_has_phases(world: World) {
  claim if stepped(world) is some(after) { identical(through_phases(world), some(after)) }
}

spec fn through_phases(world: World) -> World? {
  moved = try noticed(try fluttered(try flown(world)))
  listened(if moved.is_ready_to_click() { try clicked(moved) } else { moved })
}

proof fn twins_go_through_phases(one: World, other: World) {
  require are_twins(one, other)
  claim if through_phases(one) is some(a) and through_phases(other) is some(b) { are_twins(a, b) }

  twins_fly(one, other)
  if flown(one) is some(a1) and flown(other) is some(b1) {
    twins_flutter(a1, b1)
    if fluttered(a1) is some(a2) and fluttered(b1) is some(b2) {
      twins_notice(a2, b2)
      if noticed(a2) is some(a3) and noticed(b2) is some(b3) {
        twins_listen(a3, b3)
        twins_click(a3, b3)
        if clicked(a3) is some(a4) and clicked(b3) is some(b4) { twins_listen(a4, b4) }
      }
    }
  }
}

fn flown(take world: World) -> World? {
  world.steps += 1
  world.fly()
  world
}

fn fluttered(take world: World) -> World? {
  world.move_moths()
  world
}

fn noticed(take world: World) -> World? {
  world.notice_nest()
  world
}

fn clicked(take world: World) -> World? {
  world.click()
  world
}

fn listened(take world: World) -> World? {
  world.tick_and_listen()
  world
}

proof fn same_room_at(one: World, other: World, cell: Cell) {
  require are_twins(one, other) and one.layout.reach[cell]
  claim one.air.cave.has_room(cell) == other.air.cave.has_room(cell)

  if one.air.cave.has_room(cell) { one.air.cave.holds_shape(one.layout.reach, cell) }
  if other.air.cave.has_room(cell) { other.air.cave.holds_shape(one.layout.reach, cell) }
}

proof fn same_room(one: World, other: World) {
  require are_twins(one, other)
  claim one.air.cave.room_under(one.bird.perch) == other.air.cave.room_under(one.bird.perch)

  one.air.cave.holds_shape(one.layout.reach, one.bird.perch)
  prove every cell in 0..grid.cell_count {
    if one.layout.reach[cell] { one.air.cave.has_room(cell) == other.air.cave.has_room(cell) }
  } by {
    if one.layout.reach[cell] { same_room_at(one, other, cell) }
  }
}

proof fn twins_fly(one: World, other: World) {
  require are_twins(one, other)
  claim if flown(one) is some(a) and flown(other) is some(b) { are_twins(a, b) }

  same_room(one, other)
}

proof fn twins_flutter(one: World, other: World) {
  require are_twins(one, other)
  claim if fluttered(one) is some(a) and fluttered(other) is some(b) { are_twins(a, b) }

  prove one.moths.pressures(one.air, one.time()) == one.moths.pressures(other.air, one.time())
}

proof fn twins_notice(one: World, other: World) {
  require are_twins(one, other)
  claim if noticed(one) is some(a) and noticed(other) is some(b) { are_twins(a, b) }
}

proof fn twins_click(one: World, other: World) {
  require are_twins(one, other)
  claim if clicked(one) is some(a) and clicked(other) is some(b) { are_twins(a, b) }
}

proof fn twins_listen(one: World, other: World) {
  require are_twins(one, other)
  claim if listened(one) is some(a) and listened(other) is some(b) { are_twins(a, b) }

  perch = one.bird.perch
  one.air.cave.holds_shape(one.layout.reach, perch)
  walled_off.feels_the_same(one.air, other.air, one.layout.reach, perch)
  walled_off.stays_alike_after_a_tick(one.air, other.air, one.layout.reach)
  if walled_off.ticked(one.air) is some(a) and walled_off.ticked(other.air) is some(b) {
    walled_off.feels_the_same(a, b, one.layout.reach, perch)
  }
}
