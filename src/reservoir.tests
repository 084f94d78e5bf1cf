const lake = Reservoir { capacity: 100, release: 10, stored_at_start: 0 }

test "a reservoir keeps what's left after its release" {
  expect lake.pass_day(50, 25) == Figures { flow: 10, stored: 65 }
  expect lake.pass_day(50, 0) == Figures { flow: 10, stored: 40 }
}

test "a reservoir that runs dry releases what it has" {
  expect lake.pass_day(3, 4) == Figures { flow: 7, stored: 0 }
}

test "a reservoir spills only what it can't hold" {
  expect lake.pass_day(100, 10) == Figures { flow: 10, stored: 100 }
  expect lake.pass_day(95, 40) == Figures { flow: 35, stored: 100 }
}

test "the largest amounts don't overflow" {
  most = Int.max_value()
  expect lake.pass_day(100, i128(most) * 2) == Figures { flow: i128(most) * 2, stored: 100 }
}

const town_lake = Reservoir { ..lake, supply: 25 }

test "a town draws after the inflow, and before the release" {
  expect town_lake.pass_day(50, 25) == Figures { flow: 10, stored: 40, supplied: 25 }
  expect town_lake.pass_day(0, 29) == Figures { flow: 4, stored: 0, supplied: 25 }
  expect town_lake.pass_day(3, 4) == Figures { flow: 0, stored: 0, supplied: 7 }
}

test "a town draws before any spill" {
  expect town_lake.pass_day(100, 35) == Figures { flow: 10, stored: 100, supplied: 25 }
  expect town_lake.pass_day(100, 36) == Figures { flow: 11, stored: 100, supplied: 25 }
}

test "the largest supply doesn't overflow" {
  most = Int.max_value()
  expect Reservoir { ..lake, supply: most }.pass_day(100, i128(most) * 2)
    == Figures { flow: i128(most), stored: 100, supplied: most }
}
