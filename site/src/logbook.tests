fn entry(cave: CaveNumber, moths: Size, clicks: Size, knocks: Size, seconds: Size) -> Entry {
  Entry { cave, score: Score { moths, clicks, knocks, seconds } }
}

test "more moths is a new best, and so are fewer clicks, knocks or seconds, but not a tie" {
  hunts = [
    entry(3, 8, 20, 3, 60), entry(3, 7, 5, 0, 30), entry(3, 8, 19, 9, 90), entry(3, 8, 19, 8, 95),
    entry(3, 8, 19, 8, 94), entry(3, 8, 19, 8, 94), entry(3, 8, 20, 0, 40), entry(12, 2, 9, 1, 70),
  ]

  are_new_bests = List.filled_by(hunts.size, k => Logbook.of(hunts[..k]).is_new_best(hunts[k]))
  expect are_new_bests == [true, false, true, true, true, false, false, true]
  expect Logbook.of(hunts).list() == [entry(3, 8, 19, 8, 94), entry(12, 2, 9, 1, 70)]
  expect Logbook.of(hunts.reversed()).list() == Logbook.of(hunts).list()
}

// With so few values, there are many ties.
type Few = Int where 0 <= it < 3

test "the logbook agrees with counting points" (hunts: List<(Few, Few, Few, Few, Few)>) {
  caves = [1, 20, 9999]
  entries = hunts.map(
    ((k, moths, clicks, knocks, seconds)) => entry(caves[k], moths, clicks, knocks, seconds)
  )
  winners = caves.filter_map(
    cave => entries
      .filter(each => each.cave == cave)
      .max_by(
        each => each.score.moths * 1000
          - each.score.clicks * 100
          - each.score.knocks * 10
          - each.score.seconds
      )
  )
  expect Logbook.of(entries).list() == winners
}
