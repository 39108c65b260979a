test "a cut brings any loads down to the capacity, and no further" (
  sizes: List<(u8, u8)>,
  room: u8,
) {
  inflows = ([(1, 1)] + sizes).map(((load, lost)) => {
    Inflow { load: F64(load) + 0.5, whole: F64(load) + 0.5 + F64(lost) }
  })

  capacity = F64(room) + 0.1
  cut = Cut.new(inflows, capacity)
  after = inflows.sum(inflow => inflow.load * cut.leaves(inflow.load / inflow.whole))
  expect after.is_near(min(inflows.sum(inflow => inflow.load), capacity), 1e-9)

  // A packet's next step in the same cell takes no more.
  expect cut.leaves(cut.kept).is_near(1.0, 1e-12)
}
