// Proofs that the map gives nothing away. Each plays two worlds side by side, and shows that their
// maps stay the same.
part of world

// These return optionals so that a claim can speak of just the calls that return.
fn stepped(before: World) -> World? {
  var after = before
  after.step()
  after
}

// ## Any two caves

spec fn remember_the_same(one: World, other: World) -> Bool {
  identical(one.chart, other.chart) and identical(one.ear, other.ear) and one.steps == other.steps
}

// The caves may differ in any way, as by a chamber that's open but hasn't returned an echo yet. If
// the birds perch and click alike, and feel the same there, they paint the same.
pub proof fn only_what_is_felt_is_painted(one: World, other: World) {
  require remember_the_same(one, other) and one.clicks == other.clicks
  claim if stepped(one) is some(a) and stepped(other) is some(b) {
    perch = a.bird.perch
    if b.bird.perch == perch
        and a.clicks == b.clicks
        and one.air.feel(perch) == other.air.feel(perch)
        and a.air.feel(perch) == b.air.feel(perch) {
      remember_the_same(a, b)
    }
  }
}
