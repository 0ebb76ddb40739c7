// Lemmas on a place's shade.
part of advice

proof fn map_gives_shade(map: SunMap, playground: Plan, cells: Grid, samples: [Sample]) {
  require map.is_of(playground, cells, samples)
  claim every place: Rect {
    if cells.holds(place) {
      bench.shade_at(map.shaded, cells, place) == shade_of(place, playground, cells, samples)
    }
  } by {
    coverage.counted_cells_are_a_block(cells, place)
    coverage.shade_is_of_counted_cells(map.shaded, cells, place)
  }
}
