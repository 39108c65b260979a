// A value for each cell of a map, where most cells keep a blank one. A lookup has to be quicker
// than a Map's, since there's one for each step of each packet.

import ./depth_map { Cell }

// The cells are kept in runs, in the order of the map's rows. A run is empty until it's edited.
pub type CellTable<T: Plain> { columns: Size, blank: T, runs: List<List<T>> = [] }

const run_size = 64

pub fn CellTable.new(columns: Size, take blank: T) -> CellTable<T> { CellTable { columns, blank } }

pub fn CellTable.get(self, cell: Cell) -> T {
  index = cell.row * @columns + cell.column
  run = @runs.get(index / run_size) else return @blank
  run.get(index % run_size) else @blank
}

pub fn CellTable.put(edit self, cell: Cell, take value: T) {
  index = cell.row * @columns + cell.column
  @runs.grow_to(index / run_size + 1, [])
  edit run = @runs[index / run_size]
  run.grow_to(run_size, @blank)
  run[index % run_size] = value
}
