test "a way around rock is longer than a straight one" {
  wall = 10 * width + 11
  distances = distances_from(wall - 1, cell => cell != wall)
  expect distances[wall] is none
  expect distances[wall + 1] == 4 and distances[wall - 3] == 2
}
