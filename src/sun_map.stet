// Counts each cell's sunny and shaded minutes.
import time { Date }
import ./grid { Grid, Run, is_covered }
import ./plan { Bearing, Obstacle, Plan, Tree }
import ./shadow { Light }
import ./sun { Sample }

pub type SunMap {
  pub readonly daylight: u16,  // How many minutes have been counted.
  pub readonly sunny: List<u16>,
  pub readonly shaded: List<u16>,
}
  // For every cell, sunny and shaded minutes add up to the daylight.
  claim @sunny.size == @shaded.size
  claim every cell in 0..@sunny.size { @sunny[cell] + @shaded[cell] == @daylight }

pub fn SunMap.new(size: Size) -> SunMap {
  claim result.daylight == 0 and result.sunny.size == size

  SunMap { daylight: 0, sunny: List.filled(size, u16(0)), shaded: List.filled(size, u16(0)) }
}

// What the claims mean by an obstacle's shade.
pub spec fn shades(
  obstacle: Obstacle,
  north: Bearing,
  cells: Grid,
  sample: Sample,
  cell: Int,
) -> Bool {
  shadow.falls_on(obstacle, Light.from(sample, north), cells, cell)
}

// A tree gives no shade on a date outside its leaves, and on any other, what it would without them.
pub proof fn a_tree_shades_just_in_leaf(
  obstacle: Obstacle,
  tree: Tree,
  playground: Plan,
  cells: Grid,
  date: Date,
) {
  require obstacle.shape == :tree(tree)

  spec evergreen = Obstacle { ..obstacle, shape: :tree(Tree { ..tree, leaves: none }) }
  spec is_in_leaf = if tree.leaves is some(yearly) { yearly.are_out(date) } else { true }
  claim every sample in playground.daylight(date) {
    every cell: Int {
      shades(obstacle, playground.north, cells, sample, cell)
        == (is_in_leaf and shades(evergreen, playground.north, cells, sample, cell))
    }
  }
}

pub spec fn is_shaded(playground: Plan, cells: Grid, sample: Sample, cell: Int) -> Bool {
  any obstacle in playground.obstacles { shades(obstacle, playground.north, cells, sample, cell) }
}

// Each minute counts once, however many obstacles shade the cell.
pub spec fn shaded_minutes(playground: Plan, cells: Grid, samples: [Sample], cell: Int) -> Int {
  samples.count(sample => is_shaded(playground, cells, sample, cell))
}

// Whether each cell is shaded in just the minutes when some obstacle shades it.
pub spec fn SunMap.is_of(self, playground: Plan, cells: Grid, samples: [Sample]) -> Bool {
  @shaded.size == cells.size() and every cell in 0..cells.size() {
    @shaded[cell] == shaded_minutes(playground, cells, samples, cell)
  }
}

// Returns 1 for each cell that's in any run, and 0 for the rest.
fn shade_mask(size: Size, runs: [Run]) -> List<u8> {
  claim result.size == size
  claim every cell in 0..size {
    result[cell] == if is_covered(cell, runs) { 1 } else { 0 }
  }

  var mask = List.filled(size, u8(0))
  for run in runs { mask[run.first..run.end].fill(1) }
  mask
}

fn SunMap.add_minute(edit self, runs: [Run]) {
  claim @daylight == old @daylight + 1 and @shaded.size == (old @shaded).size

  // A cell gains one minute of shade, however many shadows cover it, and none if none does.
  claim every cell in 0..@shaded.size {
    @shaded[cell] == (old @shaded)[cell] + if is_covered(cell, runs) { 1 } else { 0 }
  }

  mask = shade_mask(@shaded.size, runs)
  for cell, shade in mask {
    @shaded[cell] += shade
    @sunny[cell] += 1 - shade
  }

  @daylight += 1
}

// Counts more minutes of the day.
pub fn SunMap.add(edit self, playground: Plan, cells: Grid, samples: [Sample]) {
  require @shaded.size == cells.size()
  claim @daylight == old @daylight + samples.size and @shaded.size == cells.size()
  claim every cell in 0..cells.size() {
    @shaded[cell] == (old @shaded)[cell] + shaded_minutes(playground, cells, samples, cell)
  }

  for at, sample in samples {
    invariant every cell in 0..cells.size() {
      @shaded[cell] == (old @shaded)[cell] + shaded_minutes(playground, cells, samples[..at], cell)
    }

    light = Light.from(sample, playground.north)
    @add_minute(
      playground.obstacles.flat_map(
        obstacle => shadow.shaded_runs(obstacle, light, cells, 0, cells.rows)
      )
    )
  }
}

pub fn SunMap.of(playground: Plan, cells: Grid, samples: [Sample]) -> SunMap {
  claim result.sunny.size == cells.size() and result.shaded.size == cells.size()
  claim every cell in 0..cells.size() { result.sunny[cell] + result.shaded[cell] == samples.size }
  claim result.is_of(playground, cells, samples)

  var map = SunMap.new(cells.size())
  map.add(playground, cells, samples)
  map
}
