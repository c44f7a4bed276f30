fn three_levels() -> Styles {
  Map.of_pairs([
    ("body", Style { settings: Map.of_pairs([(:font, "Georgia"), (:size, "10")]) }),
    ("caption", Style { parent: "body", settings: Map.of_pairs([(:size, "8")]) }),
    ("credit", Style { parent: "caption", settings: Map.of_pairs([(:slant, "italic")]) }),
  ])
}

test "each property comes from the nearest style that sets it" {
  expect look(three_levels(), "body") == Map.of_pairs([(:font, "Georgia"), (:size, "10")])
  expect look(three_levels(), "credit")
    == Map.of_pairs([(:font, "Georgia"), (:size, "8"), (:slant, "italic")])
}

test "a parent can't be missing, later or the style itself" {
  expect parents_come_first(three_levels())

  var styles = three_levels()
  styles["body"].parent = each("nowhere", "credit", "body")
  expect not parents_come_first(styles)
}

test "a size is a positive number of points" {
  expect Property.size.allows(each("10", "10.5", "0.5"))
  expect not Property.size.allows(each("", "0", "0.0", "-3", "10.", ".5", "1e3", "big"))
}
