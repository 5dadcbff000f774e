// The air in a cave, in whole units. Each cell holds an amount, and passes some of it to its four
// neighbors at every tick. Other modules can only change it through these methods.
import ./cave { Cave, bird_radius, rock }
import ./grid { Cell, cell_count, width }

// How much air an open cell holds when all is still.
pub const calm = 1 << 22

// Roughly the surplus that a click piles up at its center.
pub const click_pressure = 1 << 19

// A difference in pressure speeds up a flow by this many 32nds of itself at each tick. Above 16,
// ripples would grow without end.
const stiffness = 15

// How far a ripple goes in a tick, in cells.
pub const ripple_speed: F32 = (F32(stiffness) / 32).sqrt()

// `east` and `south` are the flows from each cell to those neighbors, and are negative for air that
// goes the other way.
pub type Air {
  pub readonly cave: Cave,
  pub readonly amounts: List<i32>,
  pub readonly east: List<i32>,
  pub readonly south: List<i32>,
} where amounts.size == cell_count and east.size == cell_count and south.size == cell_count
  // The cave always holds exactly the air that it began with.
  claim @amounts.sum() == still_amounts(@cave).sum()
  // No cell gives away air that it doesn't have, and rock holds none.
  claim every cell in 0..cell_count { @amounts[cell] >= 0 }
  claim every cell in 0..cell_count { @cave.is_open(cell) or @amounts[cell] == 0 }
  // Nothing flows into rock or out of it.
  claim stops_at_rock(@cave, @east, 1) and stops_at_rock(@cave, @south, width)
  // Air only ever moves by those flows, so it can't skip over rock.
  claim every method {
    identical(@cave, old @cave)
      and (@amounts == old @amounts or every cell in 0..cell_count {
        @amounts[cell]
          == (old @amounts)[cell] + net_gain(@east, 1, cell) + net_gain(@south, width, cell)
      })
  }

// How far a cell's number is from that of the neighbor that its flow goes to.
pub type Stride = Int where 1 <= it <= width

pub spec fn stops_at_rock(cave: Cave, flows: [i32], stride: Int) -> Bool {
  flows.size == cell_count and every cell in 0..cell_count {
    flows[cell] == 0 or (cave.is_open(cell) and cave.is_open(cell + stride))
  }
}

fn still_amounts(cave: Cave) -> List<i32> {
  cave.carries.map(carry => if carry == rock { 0 } else { calm })
}

pub fn Air.new(take cave: Cave) -> Air {
  amounts = still_amounts(cave)
  Air { cave, amounts, east: List.filled(cell_count, 0), south: List.filled(cell_count, 0) }
}

// How much more air a cell holds than when all is still.
pub fn Air.pressure(self, cell: Int) -> Int {
  if @cave.is_open(cell) { @amounts[cell] - calm } else { 0 }
}

// The pressure in each cell that a bird covers, in the order of `bird_shape`. It's all that the
// bird ever learns from the air.
pub fn Air.feel(self, perch: Cell) -> List<Int> {
  claim result.size == cave.bird_shape.size
  claim every k, offset in cave.bird_shape { result[k] == @pressure(offset.from(perch)) }

  cave.bird_shape.map(offset => @pressure(offset.from(perch)))
}

// No ripple has got beyond these cells.
pub spec fn Air.is_still_outside(self, part: [Bool]) -> Bool {
  part.size == cell_count and every cell in 0..cell_count {
    part[cell] or (@pressure(cell) == 0 and @east[cell] == 0 and @south[cell] == 0)
  }
}

// ## Rippling

pub fn Air.tick(edit self) {
  claim identical(@cave, old @cave)
  claim every cell in 0..cell_count {
    @east[cell] == pushed(@cave.carries, old @amounts, old @east, 1, cell)
      and @south[cell] == pushed(@cave.carries, old @amounts, old @south, width, cell)
  }

  // A cell's air changes by exactly what flows across its four sides.
  claim every cell in 0..cell_count {
    @amounts[cell]
      == (old @amounts)[cell] + net_gain(@east, 1, cell) + net_gain(@south, width, cell)
  }

  // A ripple never gets out of a part that's walled off.
  claim every part: List<Bool> {
    if @cave.walls_off(part) and old @is_still_outside(part) { @is_still_outside(part) }
  }

  push_flows(@cave.carries, @amounts, edit @east, 1)
  push_flows(@cave.carries, @amounts, edit @south, width)
  pass_air(edit @amounts, @east, 1)
  pass_air(edit @amounts, @south, width)
}

// Each flow speeds up toward the cell that has less air, and loses a little to drag. It never takes
// more than a quarter of a cell's air, since the cell has four neighbors to give to.
pub inline fn next_flow(flow: i32, from: i32, to: i32, carry: u8) -> i32 {
  wanted = (flow + (Int(from) - to) * stiffness / 32) * carry / 256
  i32(min(max(wanted, -(to / 4)), from / 4))
}

fn push_flows(carries: [u8], amounts: [i32], edit flows: [i32], stride: Stride) {
  proved require carries.size == cell_count and amounts.size == cell_count
  proved require flows.size == cell_count
  claim every cell in 0..cell_count {
    flows[cell] == pushed(carries, amounts, old flows, stride, cell)
  }

  for cell in 0..cell_count - width {
    carry = min(carries[cell], carries[cell + stride])
    if carry == rock { continue }
    flows[cell] = next_flow(flows[cell], amounts[cell], amounts[cell + stride], carry)
  }
}

// One flow after a tick.
pub spec fn pushed(carries: [u8], amounts: [i32], flows: [i32], stride: Int, cell: Int) -> i32 {
  if cell >= cell_count - width { return flows[cell] }
  carry = min(carries[cell], carries[cell + stride])
  if carry == rock {
    flows[cell]
  } else {
    next_flow(flows[cell], amounts[cell], amounts[cell + stride], carry)
  }
}

// What one cell gives, its neighbor gets.
fn pass_air(edit amounts: [i32], flows: [i32], stride: Stride) {
  proved require amounts.size == cell_count and flows.size == cell_count
  proved require every cell in cell_count - width..cell_count { flows[cell] == 0 }
  claim amounts.sum() == old amounts.sum()
  claim every cell in 0..cell_count {
    amounts[cell] == (old amounts)[cell] + net_gain(flows, stride, cell)
  }

  for giver in 0..cell_count - width {
    invariant every cell in 0..cell_count {
      amounts[cell] == (old amounts)[cell] + net_gain(flows[..giver], stride, cell)
    }

    flow = flows[giver]
    if flow == 0 { continue }
    amounts[giver] -= flow
    amounts[giver + stride] += flow
  }
}

// What flows into a cell from one side, less what flows out on the other.
pub spec fn net_gain(flows: [i32], stride: Int, cell: Int) -> Int {
  (flows.get(cell - stride) else 0) - (flows.get(cell) else 0)
}

// ## Clicking

// A click makes no air. It sets the air around the bird flowing inward, and the surplus that piles
// up there spreads as a ripple.
pub fn Air.click(edit self, perch: Cell) {
  claim identical(@cave, old @cave) and @amounts == old @amounts
  claim every cell in 0..cell_count {
    @east[cell] == (old @east)[cell] + tug(@cave, perch, cell, 1)
      and @south[cell] == (old @south)[cell] + tug(@cave, perch, cell, width)
  }

  // It doesn't reach through rock.
  claim every part: List<Bool> {
    if @cave.surrounds_bird(part, perch) and old @is_still_outside(part) { @is_still_outside(part) }
  } by {
    if @cave.surrounds_bird(part, perch) { tugs_only_inside(@cave, part, perch) }
  }

  tug_flows(@cave, perch, edit @east, 1)
  tug_flows(@cave, perch, edit @south, width)
}

// No cell whose number is further than this from the bird's is tugged.
const tug_range = (bird_radius + 1) * width

fn tug_flows(cave: Cave, perch: Cell, edit flows: [i32], stride: Stride) {
  proved require flows.size == cell_count
  claim every cell in 0..cell_count {
    flows[cell] == (old flows)[cell] + tug(cave, perch, cell, stride)
  }

  for cell in max(perch - tug_range, 0)..min(perch + tug_range, cell_count) {
    flows[cell] += tug(cave, perch, cell, stride)
  }
}

// What a click adds to the flow from a cell to its neighbor.
pub fn tug(cave: Cave, perch: Cell, cell: Cell, stride: Stride) -> i32 {
  if not (-tug_range <= cell - perch < tug_range) { return 0 }
  if not (cave.is_open(cell) and cave.is_open(cell + stride)) { return 0 }
  pull(perch, cell + stride) - pull(perch, cell)
}

// A smooth hill under the bird. A sharp one would make ripples too fine for the grid to carry.
fn pull(perch: Cell, cell: Cell) -> i32 {
  (x, y) = (cell % width - perch % width, cell / width - perch / width)
  reach = bird_radius * bird_radius
  i32(max(reach - x * x - y * y, 0).pow(3) * click_pressure / reach.pow(3))
}

proof fn tugs_only_inside(cave: Cave, part: [Bool], perch: Cell) {
  require cave.surrounds_bird(part, perch)
  claim every cell in 0..cell_count {
    part[cell] or (tug(cave, perch, cell, 1) == 0 and tug(cave, perch, cell, width) == 0)
  }

  prove every cell in 0..cell_count { part[cell] or pull(perch, cell) == 0 } by {
    pulls_only_inside(cave, part, perch, cell)
  }
}

proof fn pulls_only_inside(cave: Cave, part: [Bool], perch: Cell, cell: Cell) {
  require cave.surrounds_bird(part, perch)
  claim part[cell] or pull(perch, cell) == 0

  spec x = cell % width - perch % width
  spec y = cell / width - perch / width
  if x * x + y * y < bird_radius * bird_radius { cave.holds_bird(part, perch, x, y) }
}
