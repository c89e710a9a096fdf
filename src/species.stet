// The kinds of feeding tree. The richer the fruit, the fussier the seedling.

// `food` is what one fruit is worth. A tree bears `crop` fruits every `cycle` turns, and those that
// are left rot after `ripe_for` turns.
pub table Species | food: Size | crop: Size | cycle: Size | ripe_for: Size | min_light: Size
    | max_crowding: Size {
  fig    | 9  | 9 | 50  | 25 | 3 | 2
  laurel | 14 | 8 | 70  | 30 | 5 | 1
  nutmeg | 22 | 5 | 100 | 40 | 7 | 0
}
