import sim
import ./samples { edited, sample }
import ./styles { look }

// Folds the sample book after a script, where each pair is a copy and its source.
fn after(script: Str, copies: List<(Text, Text)>) -> Folded {
  fold(edited(sample(), script), Map.of_pairs(copies))
}

fn steps(folded: Folded) -> List<Text> { folded.into.map((name, into) => "{name} > {into}") }

test "a folded style's boxes and children go to the earlier style, and earlier folds count" {
  folded = after(
    """
      add-style body-2 size=10 font=Georgia
      add-style caption-2 from body-2 size=8
      add-style pull from body-2
      restyle-box 3 body-2
      restyle-box 5 caption-2
      """,
    [("body-2", "body"), ("caption-2", "caption")],
  )
  expect steps(folded) == ["body-2 > body", "caption-2 > caption"]
  expect folded.book == edited(sample(), "add-style pull from body") and folded.sources.is_empty()
}

test "looking alike isn't enough" {
  expect steps(after("add-style caption-2 from body size=8", [])) == []
  settings = each("font=Georgia size=8", "from body size=8 font=Georgia", "from body size=8.0")
  expect steps(after("add-style caption-2 {settings}", [("caption-2", "caption")])) == []
}

test "a copy stays in its family when its source is folded" {
  folded = after("add-style body-3 size=1\nadd-style body-2 size=1\nadd-style body-2-2 size=10", [
    ("body-2", "body"),
    ("body-2-2", "body-2"),
    ("body-3", "body"),
  ])
  expect steps(folded) == ["body-2 > body-3"]
  expect steps(fold(edited(folded.book, "set-style body font="), folded.sources))
    == ["body-2-2 > body"]
}

// Folds one style at a time, as README.md words the rule, and returns the steps.
fn fold_plainly(edit book: Layout, families: Map<Text, Int>) -> List<Text> {
  var done = List<Text>()
  for name in book.styles.keys() {
    listed = book.styles.keys()
    first = listed.first_where(other => {
      families[other] == families[name] and book.styles[other] == book.styles[name]
    }) else panic("it's like itself")

    if first == name { continue }

    for _, edit story in book.stories {
      for edit box in story.chain {
        if box.style == name { box.style = first }
      }
    }

    for _, edit style in book.styles {
      if style.parent == name { style.parent = first }
    }

    book.styles.retain((other, _) => other != name)
    done.push("{name} > {first}")
  }

  done
}

fn some_style(book: Layout) -> Text { book.styles.key_at(Sim.below(book.styles.size)) }

test "fold after fold agrees with a plain model" (_run: u32) {
  var book = sample(), sources = Sources()
  var families: Map<Text, Int> = Map.of_pairs([("body", -1), ("heading", -2), ("caption", -3)])
  for step in 0..24 {
    (name, source) = ("s{step}", some_style(book))
    var style = copy book.styles[source]
    if style.parent is not none and Sim.below(2) == 0 { style.parent = some_style(book) }
    book.styles[name] = style
    if Sim.below(5) > 0 { sources[name] = source }
    families[name] = if sources.has(name) { families[source] } else { step }
    book = edited(book, "restyle-box {1 + Sim.below(5)} {name}")
    book = edited(book, "set-style {some_style(book)} color={["", "red"][Sim.below(2)]}")
    if step % 8 < 7 { continue }

    folded = fold(book, sources)
    expect folded.book.boxes().map(box => look(folded.book.styles, box.style))
      == book.boxes().map(box => look(book.styles, box.style))
    expect steps(fold(folded.book, folded.sources)) == []
    expect steps(folded) == fold_plainly(edit book, families)
    expect folded.book == book and folded.book.styles.keys() == book.styles.keys()
    sources = folded.sources
  }
}
