// Proofs that the bird can't learn anything from a place that no air comes from.
//
// Take two caves, and a part that's the same in both and is walled off by rock from all the rest.
// The rest may differ in any way, with chambers in one that the other lacks. The air in that part
// starts alike, and stays alike through any ticks and clicks, so a bird there feels the same in
// both. `part` has a Bool for each cell, which says whether it's included.
import ./air { Air }
import ./cave { Cave, bird_shape }
import ./grid { Cell, cell_count, width }

// No open cell of the part is beside an open cell that's not in it.
spec fn is_walled_off(cave: Cave, part: [Bool]) -> Bool {
  part.size == cell_count and every cell in 0..cell_count {
    if cave.is_open(cell) {
      (not cave.is_open(cell + 1) or part[cell] == part[cell + 1])
        and (not cave.is_open(cell + width) or part[cell] == part[cell + width])
    }
  }
}

spec fn share(one: Cave, other: Cave, part: [Bool]) -> Bool {
  is_walled_off(one, part) and is_walled_off(other, part) and every cell in 0..cell_count {
    if part[cell] { one.carries[cell] == other.carries[cell] }
  }
}

pub spec fn are_alike(one: Air, other: Air, part: [Bool]) -> Bool {
  share(one.cave, other.cave, part) and every cell in 0..cell_count {
    if part[cell] {
      one.amounts[cell] == other.amounts[cell]
        and one.east[cell] == other.east[cell]
        and one.south[cell] == other.south[cell]
    }
  }
}

// These return optionals so that a claim can speak of just the calls that return.
pub fn ticked(before: Air) -> Air? {
  var after = before
  after.tick()
  after
}

fn clicked(before: Air, perch: Cell) -> Air? {
  var after = before
  after.click(perch)
  after
}

pub proof fn starts_alike(one: Cave, other: Cave, part: [Bool]) {
  require share(one, other, part)
  claim are_alike(Air(one), Air(other), part)
}

pub proof fn stays_alike_after_a_tick(one: Air, other: Air, part: [Bool]) {
  require are_alike(one, other, part)
  claim if ticked(one) is some(a) and ticked(other) is some(b) { are_alike(a, b, part) }
}

pub proof fn stays_alike_after_a_click(one: Air, other: Air, part: [Bool], perch: Cell) {
  require are_alike(one, other, part)
  claim if clicked(one, perch) is some(a) and clicked(other, perch) is some(b) {
    are_alike(a, b, part)
  }
}

pub proof fn feels_the_same(one: Air, other: Air, part: [Bool], perch: Cell) {
  require are_alike(one, other, part)
  require every offset in bird_shape { part.get(offset.from(perch)) == true }
  claim one.feel(perch) == other.feel(perch)
}
