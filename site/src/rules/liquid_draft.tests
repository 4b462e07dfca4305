fn problem_with(name: Str) -> Text? {
  var plate = Experiment("Test")
  _ = plate.add(Liquid { name: "Éosine Y", role: :sample })
  name_problem(plate, Liquid { name, role: :sample })
}

test "a name that differs only in its case or its spaces is taken" {
  name = each("Éosine  Y", "Éosine\u{a0}Y", "Éosine Y\u{a0}", "éosine y", "E\u{301}osine Y")
  expect problem_with(name) == "Another liquid has that name."
}

test "a name has to show, and any that reads differently will do" {
  expect problem_with("\u{a0}") == "Give it a name."
  expect ["Éosine B", "ÉosineY", "Eosine Y"].all(it => problem_with(it) is none)
}
