fn titled(text: Str) -> Text {
  text.words().map(word => word[..1].upper_ascii() + word[1..]).join(" ")
}

test "either form of a name gives the other, in the same capitals" {
  (lower_one, lower_many) = each(
    ("egg", "eggs"),
    ("large egg white", "large egg whites"),
    ("clove garlic", "cloves garlic"),
    ("knob of butter", "knobs of butter"),
    ("cinnamon stick", "cinnamon sticks"),
    ("cherry", "cherries"),
    ("cookie", "cookies"),
    ("peach", "peaches"),
    ("bay leaf", "bay leaves"),
    ("tomato (ripe)", "tomatoes (ripe)"),
  )
  for (one, many) in [
    (Text(lower_one), Text(lower_many)),
    (titled(lower_one), titled(lower_many)),
    (lower_one.upper_ascii(), lower_many.upper_ascii()),
  ] {
    expect counted(one, is_plural: false) == Name { one, many }
    expect counted(many, is_plural: true) == Name { one, many }
  }
}

test "capitals never change which ingredient a name means" (capitals: [Bool; 16], is_plural: Bool) {
  for (one, many) in endings {
    for phrase in ["x@", "@ of x", "cloves @", "slice @"] {
      lower = phrase.replace("@", if is_plural { many } else { one })
      var mixed = ""
      for at, byte in lower.bytes {
        mixed.push_char(Char(if capitals[at] { byte.upper_ascii() } else { byte }))
      }

      expect counted(mixed, is_plural).keys() == counted(lower, is_plural).keys()
    }
  }
}

expect counted("goose | geese", is_plural: true) == Name { one: "goose", many: "geese" }
expect counted("shrimp", is_plural: true) == unchanging("shrimp")
expect key("Crème  Fraîche") == key("crème fraîche")
