fn group(name: Str, cents: Cents, base: Cents) -> Group {
  Group { name, parts: [Part { step: :discount, cents }], base }
}

test "bars are ranked by the chosen scale, and ties go by name" {
  groups = [
    group("Cove", 20, 40), group("Dell", 30, 300), group("Acme", 20, 200), group("Bolt", 20, 0),
  ]
  expect ranked(groups, :dollars).map(it => it.name) == ["Dell", "Acme", "Bolt", "Cove"]
  expect ranked(groups, :rate).map(it => it.name) == ["Cove", "Acme", "Dell", "Bolt"]
}
