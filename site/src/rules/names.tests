import ../testing/plates { named_pair }

fn problem_with(name: Str) -> Text? {
  var plate = Experiment("Test")
  _ = plate.add(Liquid { name: "Éosine Y", role: :sample })
  name_problem(plate, Liquid { name, role: :sample })
}

test "a name that differs only in its case or its spaces is taken" {
  name = each("Éosine  Y", "Éosine\u{a0}Y", "Éosine Y\u{a0}", "éosine y", "E\u{301}osine Y")
  expect problem_with(name) == "Another liquid has that name."
}

test "a name has to show, and any that reads differently will do" {
  expect problem_with("\u{a0}") == "Give it a name."
  expect ["Éosine B", "ÉosineY", "Eosine Y"].all(it => problem_with(it) is none)
}

test "two of a plate's liquids share a name just when the form would have refused the second" {
  name = each("Éosine Y", " Éosine\u{a0} Y", "éosine y", "E\u{301}osine Y", "ÉosineY", "Eosine Y")
  var plate = Experiment("Test")
  _ = plate.add(Liquid { name: "Éosine Y", role: :sample })
  _ = plate.add(Liquid { name: "Dye", role: :reagent })
  _ = plate.add(Liquid { name, role: :blank })
  expect shared_name(plate) == problem_with(name).map(_ => plate.liquids[0].name)
}

test "a missing space makes another name for a liquid, but not for the solvent" {
  var plate = named_pair(name: "PEG400")
  plate.settings.solvent = "PEG 400"
  expect uncounted_supplies(plate) == [:stock(2)]
  expect name_problem(plate, Liquid { name: "PEG 400", role: :sample }) is none
}
