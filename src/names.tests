test "either form of a name gives the other" {
  (one, many) = each(
    ("egg", "eggs"),
    ("large egg white", "large egg whites"),
    ("clove garlic", "cloves garlic"),
    ("knob of butter", "knobs of butter"),
    ("cinnamon stick", "cinnamon sticks"),
    ("cherry", "cherries"),
    ("cookie", "cookies"),
    ("peach", "peaches"),
    ("bay leaf", "bay leaves"),
    ("tomato (ripe)", "tomatoes (ripe)"),
  )
  expect counted(one, is_plural: false) == Name { one, many }
  expect counted(many, is_plural: true) == Name { one, many }
}

expect counted("goose | geese", is_plural: true) == Name { one: "goose", many: "geese" }
expect counted("shrimp", is_plural: true) == unchanging("shrimp")
expect key("Crème  Fraîche") == key("crème fraîche")
