import ./grid

test "a long line is shortened in the middle" {
  line = List.filled_by(7, at => Tree {
    id: 7 - at,
    species: :fig,
    spot: grid.nest,
    ripens_on: 0,
    last_season: 1,
  })

  expect family_line(line[2..]) == "fig 5 ← fig 4 ← fig 3 ← fig 2 ← fig 1"
  expect family_line(line) == "fig 7 ← fig 6 ← fig 5 ← 3 more ← fig 1"
}
