// The routes that an hour's swell takes through shallow cells.

import ./depth_map { Cell }

// Packets that take the same route share its passes, so more packets take little more memory.
pub type Routes {
  // Each comes later in the list than the one that leads to it.
  pub readonly passes: List<Pass> = [],
  first_by_cell: Map<Cell, PassId> = Map(),
}

pub type PassId = u32

// How a route comes to a cell. `kept` is the share that its swell has kept so far, or none if it
// comes straight from its `last` pass, whose cell decides that.
pub data Trail { last: PassId?, kept: F64? }

// What packets add to the square of the height in a cell.
pub data Traffic {
  // If none breaks in this hour.
  load: F64 = 0.0,
  // If each only breaks by its own height: before this cell, and then in it too.
  entering: F64 = 0.0,
  leaving: F64 = 0.0,
}

// One cell of a route.
pub type Pass {
  pub readonly from: Trail,
  pub readonly cell: Cell,
  pub readonly traffic: Traffic = Traffic {},
  // The passes that follow this one are a linked list.
  first_branch: PassId? = none,
  next_branch: PassId?,
}

pub fn Routes.new() -> Routes { Routes {} }

// Takes a packet's route on through a cell.
pub fn Routes.extend(edit self, from: Trail, cell: Cell, traffic: Traffic) -> Trail {
  require traffic.load > 0.0

  first = if from.last is some(id) { @passes[id].first_branch } else { @first_by_cell.get(cell) }
  var found = first
  while found is some(id) and (@passes[id].cell != cell or @passes[id].from != from) {
    found = @passes[id].next_branch
  }

  id = found else PassId(@passes.size)
  if found is none {
    @passes.push(Pass { from, cell, next_branch: first })
    match from.last {
      some(last) => @passes[last].first_branch = id
      none => @first_by_cell[cell] = id
    }
  }

  edit total = @passes[id].traffic
  total.load += traffic.load
  total.entering += traffic.entering
  total.leaving += traffic.leaving
  Trail { last: id, kept: none }
}
