test "a timestep belongs to the latest attempt whose range holds it" {
  rewinds = [Range { from: 4 }, Range { from: 1, through: 1 }, Range { from: 3, through: 4 }]
  expect List.filled_by(7, timestep => owner(rewinds, timestep)) == [1, 3, 1, 4, 4, 2, 2]
  expect owner(rewinds, Int.max_value()) == 2 and owner([], 0) == 1
}
