import ./experiment { Settings }

// The bench has 300 µL of diluent, a tube for 200 µL, and wells that hold 100 µL.
fn mishap_in(steps: [Step]) -> Mishap? {
  experiment = Experiment("Test", Settings { diluent_on_hand: 300, well_capacity: 100 })
  rehearse(Bench { experiment, tube_sizes: [200] }, steps)
}

fn pour(volume: Microliters, source: Vessel, targets: List<Vessel>) -> Step {
  Step { source, targets, volume }
}

test "a well can be filled to the brim, and no further" {
  expect mishap_in([pour(60, :diluent, [:well(0)]), pour(40, :diluent, [:well(0)])]) is none
  expect mishap_in([pour(60, :diluent, [:well(0)]), pour(40.01, :diluent, [:well(1), :well(0)])])
    == Mishap.overflows(:well(0))
  expect mishap_in([pour(60, :diluent, [:well(5), :well(5)])]) == Mishap.overflows(:well(5))
  expect mishap_in([pour(201, :diluent, [:tube(0)])]) == Mishap.overflows(:tube(0))
}

test "a source can be drained, and no further" {
  drain = pour(100, :diluent, [:well(0), :well(1), :well(2)])
  expect mishap_in([drain]) is none
  expect mishap_in([drain, pour(0.01, :diluent, [:well(3)])]) == Mishap.runs_dry(:diluent)
}

test "a tube can't be used before it's been filled" {
  (fill, use) = (pour(50, :diluent, [:tube(0)]), pour(50, :tube(0), [:well(0)]))
  expect mishap_in([fill, use]) is none
  expect mishap_in([use, fill]) == Mishap.runs_dry(:tube(0))
}
