import ./samples { square_law, unit_bore }

// Burst isn't solved.
fn seasons() -> Village {
  Village.read("""
    {square_law}
    pressure minimum=7
    tank A level=100
    tap B height=0 demand=1
    pipe P A B length=1 {unit_bore}
    scenario wet from=base
    scenario burst from=base
      close P
    scenario dry from=base
    """)
}

test "the named scenarios and the other solved ones go back together in the file's order" {
  named = solve_named(seasons(), ["dry", "base"])
  others = solve_others(seasons(), except: ["dry", "base"])
  expect in_file_order(seasons(), named + others).map(scenario => scenario.name)
    == ["base", "wet", "dry"]
}
