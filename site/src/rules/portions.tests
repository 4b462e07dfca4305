import ./concentration { Concentration }
import ./liquid { Liquid }

test "a quarter of a well can bring at most a quarter of the stock's strength" {
  var plate = Experiment("Test")
  liquid = plate.add(Liquid { name: "Drug", role: :sample, stock: 1000, per_well: 25 })
  expect demand_of(plate, Dose { liquid, concentration: Concentration(249.9999) }) == :diluted
  expect demand_of(plate, Dose { liquid, concentration: Concentration(250) }) == :neat
  expect demand_of(plate, Dose { liquid, concentration: Concentration(250.0001) }) == :too_strong
}
