// How a liquid's name is told or refused.
import server/scenarios
import ../main { distill, refused, simple, told }
import ../samples { benzene_toluene_file }

with scenarios

test "a name's sign is accepted, and told in words" {
  setup =
    benzene_toluene_file.replace("benzene", "(-)-menthol").replace("toluene", "(R)-(+)-limonene")
  expect distill(setup, "--event 1") == told([
    "Event 1 comes at the start. The first drop falls at 80.2 degrees Celsius. It is 99.8 percent (minus)-menthol and 0.2 percent (R)-(plus)-limonene.",
  ])
}

test "a name with no wrong symbol is refused for the rule that it breaks" {
  (name, rule) = each(
    (
      "a----b",
      "must have at most three marks in a row, counting hyphens, commas, apostrophes and brackets",
    ),
    ("benzene - dry", "must have a letter or a digit in every word"),
    ("123", "must have at least one letter"),
  )
  expect distill(simple.replace("benzene", name))
    == refused(2, "On line 8 of the setup, the field name {rule}.")
}
