// What `show` prints.
import unicode
import ./flow
import ./layout { Layout, Story }
import ./script { quote, word }
import ./styles { Property, Settings }

// Lists the pages, then the styles and the stories, and then any overflow.
pub fn whole(layout: Layout) -> List<Text> {
  var lines = pages(layout, layout.pages.keys())
  for name, style in layout.styles {
    parent = if style.parent is some(parent) { " from {word(parent)}" } else { "" }
    lines.push("style {word(name)}{parent}{settings_text(style.settings)}")
  }

  for name, story in layout.stories { lines.push("story {word(name)}: {chain_text(story)}") }

  lines + overflows(layout)
}

// Lists each page as it would be printed: its objects, the text in each box, and how that looks.
pub fn pages(layout: Layout, chosen: [Int]) -> List<Text> {
  var objects = Map.of(chosen, page => (page, List<(Int, Text)>()))
  for name, story in layout.stories {
    for at, piece in flow.pieces(story) {
      box = story.chain[at]
      edit on_page = objects.get(box.page) else continue
      fullness = "{unicode.grapheme_count(piece)}/{box.capacity}"
      style = "{word(box.style)}{settings_text(styles.look(layout.styles, box.style))}"
      heading = "  box {box.number}: story {word(name)}, {fullness}, style {style}"
      on_page.push((box.number, "{heading}\n    {quote(piece)}"))
    }
  }

  for number, picture in layout.pictures {
    edit on_page = objects.get(picture.page) else continue
    on_page.push((number, "  picture {number}: {word(picture.file)}"))
  }

  chosen.flat_map(page => {
    ["page {page} {quote(layout.pages[page])}"] + objects[page].sorted().map(object => object.1)
  })
}

// Gives the number of each object from `first_number` on.
pub fn additions(layout: Layout, first_number: Int) -> List<Text> {
  var added = layout.boxes().map(box => (box.number, "box", box.page))
  for number, picture in layout.pictures { added.push((number, "picture", picture.page)) }
  added.retain(object => object.0 >= first_number)
  added.sorted().map(((number, kind, page)) => "added {kind} {number} to page {page}")
}

pub fn overflows(layout: Layout) -> List<Text> {
  layout.stories.filter_map((name, story) => {
    count = flow.overflow(story)
    if count == 0 { return none }
    "overflow: story {word(name)} has {count.with_noun("character", "characters")} too many"
  })
}

fn settings_text(settings: Settings) -> Text {
  Property.all
    .filter_map(property => " {property.name}={word(try settings.get(property))}")
    .join("")
}

fn chain_text(story: Story) -> Text {
  if story.chain.is_empty() { return "no boxes" }
  story.chain.map(box => "box {box.number} (page {box.page})").join(" > ")
}
