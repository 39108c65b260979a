// Works out the surf from the routes that swell takes. What reaches a cell depends on what broke
// before it, and swells may cross or meet head on, so the cells have to be settled together.

import ./cell_table { CellTable }
import ./conditions { Conditions }
import ./depth_map { Cell, DepthMap }
import ./routes { Pass, PassId, Traffic, Trail }
import ./surf { Cut, Inflow, Surf }

// A share of energy that's too small to matter.
const tolerance = 0.002

// Cells are settled in turn from each corner of the map, since one of those orders follows any
// straight route. Swells that meet head on may take many sweeps, so these stop once they've cost
// about a third as much as tracing the packets did, if each order has been used twice.
const min_sweeps = 8
const flows_per_step = 2

// `steps` is the number that the packets took.
pub fn settle(passes: [Pass], steps: Int, map: DepthMap, conditions: Conditions) -> Surf {
  var crowds = find_crowds(passes, map, conditions)
  var flows = first_guess(passes, crowds, map), inflows = List<Inflow>()
  by_rows = List.filled_by(crowds.size, index => index)
  var mirrored = by_rows
  mirrored.sort_by_int(index => crowds[index].cell.row * map.columns - crowds[index].cell.column)
  orders = [by_rows, mirrored, by_rows.reversed(), mirrored.reversed()]
  for sweep in 0..max(min_sweeps, steps * flows_per_step / max(flows.size, 1)) {
    var has_changed = false
    for index in orders[sweep % 4] {
      if crowds[index].settle(edit flows, edit inflows) { has_changed = true }
    }

    if not has_changed { break }
  }

  var found = surf.calm(map.columns)
  for crowd in crowds { found.put(crowd.cell, crowd.cut) }
  found
}

// A cell that's over its limit if packets only break by their own heights. No other can be. Its
// flows are those from `start` up to `end`.
data Crowd { cell: Cell, capacity: F64, start: Size, end: Size, cut: Cut }

data Total { passes: Size = 0, load: F64 = 0.0, unbroken_load: F64 = 0.0 }

// They're in the order of the map's rows, and each cut is the one for swell that's all unbroken.
fn find_crowds(passes: [Pass], map: DepthMap, conditions: Conditions) -> List<Crowd> {
  var totals = CellTable.new(map.columns, Total {}), cells = List<Cell>()
  for pass in passes {
    var total = totals.get(pass.cell)
    if total.passes == 0 { cells.push(pass.cell) }
    total.passes += 1
    total.load += pass.traffic.leaving
    total.unbroken_load += pass.traffic.load
    totals.put(pass.cell, total)
  }

  cells.sort_by_int(cell => cell.row * map.columns + cell.column)
  var crowds = List<Crowd>(), start = 0
  for cell in cells {
    total = totals.get(cell)
    capacity = (conditions.breaking_fraction * map.water(cell, conditions.tide)).powi(2)
    if total.load > capacity * (1.0 + tolerance) {
      share = capacity / total.unbroken_load
      crowds.push(Crowd {
        cell,
        capacity,
        start,
        end: start + total.passes,
        cut: Cut { most: share, kept: share },
      })

      start += total.passes
    }
  }

  crowds
}

// A pass through a crowded cell. Its trail leads to the last such flow on its route.
data Flow {
  from: Trail = Trail { last: none, kept: none },
  load: F64 = 0.0,
  // These are shares of the energy that the route had as the hour began: what's left on entering
  // and leaving if packets only break by their own heights, and what's left after the cell's cut.
  entering: F64 = 1.0,
  leaving: F64 = 1.0,
  share: F64 = 1.0,
  // The same as in the cell's cut.
  kept: F64 = 1.0,
}

// Has each route keep what its tightest cell allows. That's right wherever all the swell in a cell
// has lost the same share, as it usually has.
fn first_guess(passes: [Pass], crowds: [Crowd], map: DepthMap) -> List<Flow> {
  // Each crowd's next free flow, and its share.
  var slots = CellTable<(Size, F64)?>.new(map.columns, none)
  for crowd in crowds { slots.put(crowd.cell, (crowd.start, crowd.cut.most)) }

  var flows = List.filled(crowds.last()?.end else 0, Flow {})

  // How each pass leads on to the next, with flows in place of passes.
  var onward = List<Trail>()
  for pass in passes {
    var from = pass.from
    if from.last is some(last) {
      from = Trail { last: onward[last].last, kept: from.kept else onward[last].kept }
    }

    (slot, allowed) = slots.get(pass.cell) else {
      onward.push(Trail { ..from, kept: 1.0 })
      continue
    }

    Traffic { load, entering, leaving } = pass.traffic
    share = min(if from.last is some(last) { flows[last].share } else { 1.0 }, allowed)
    flows[slot] = Flow {
      from,
      load,
      entering: entering / load,
      leaving: leaving / load,
      share,
      kept: share,
    }

    slots.put(pass.cell, (slot + 1, allowed))
    onward.push(Trail { last: PassId(slot), kept: none })
  }

  flows
}

// The flow's `share` and `kept` as it enters its cell.
inline fn Flow.arrival(self, flows: [Flow]) -> (F64, F64) {
  before = if @from.last is some(last) { flows[last] } else { Flow {} }
  (min(before.share, @entering), @from.kept else before.kept)
}

// Cuts what now reaches the cell, and returns whether that changed what leaves it. `inflows` is
// scratch space.
fn Crowd.settle(edit self, edit flows: [Flow], edit inflows: List<Inflow>) -> Bool {
  inflows.clear()
  for flow in flows[@start..@end] {
    (share, kept) = flow.arrival(flows)
    inflows.push(Inflow {
      load: flow.load * min(share, flow.leaving),
      whole: flow.load * share / kept,
    })
  }

  @cut = Cut.new(inflows, @capacity)
  var has_changed = false
  for index in @start..@end {
    (share, kept) = flows[index].arrival(flows)
    left = max(share * @cut.leaves(kept), surf.min_share)
    edit flow = flows[index]
    if differ(flow.share, left) or differ(flow.kept, @cut.kept) { has_changed = true }
    (flow.share, flow.kept) = (left, @cut.kept)
  }

  has_changed
}

fn differ(a: F64, b: F64) -> Bool { (a - b).abs() > tolerance * b }
