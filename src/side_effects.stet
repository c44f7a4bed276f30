// What a return does to pages that nobody asked for, and that somebody should look over.
import ./flow
import ./home_styles { HomeStyles }
import ./layout { Layout, by_number }
import ./page_list
import ./script { word }
import ./styles { look }

// `before` and `after` are the book, and `home` is the returned pages, renumbered.
pub fn find(before: Layout, home: Layout, at_home: HomeStyles, after: Layout) -> List<Text> {
  var notes = List<Text>()
  for name, _ in home.stories {
    pages = reflowed_pages(name, before, after).filter(page => not home.pages.has(page))
    if not pages.is_empty() {
      notes.push("story {word(name)} also reflows on {page_list.describe(pages)}")
    }
  }

  pages = restyled_pages(home, at_home, after)
  if not pages.is_empty() {
    notes.push("styles that changed in the master alter the look of {page_list.describe(pages)}")
  }

  notes
}

// Returns the pages on which one of the story's boxes shows other text than it did.
fn reflowed_pages(name: Str, before: Layout, after: Layout) -> List<Int> {
  was = before.stories.get(name) else return []
  now = after.stories.get(name) else return []
  var shown = Map<Int, Text>(), pages = Set<Int>()
  for at, piece in flow.pieces(was) { shown[was.chain[at].number] = piece }
  for at, piece in flow.pieces(now) {
    if shown.get(now.chain[at].number) != piece { pages.add(now.chain[at].page) }
  }

  pages.keys()
}

// Returns the returned pages on which a box doesn't look as it did at home.
fn restyled_pages(home: Layout, at_home: HomeStyles, after: Layout) -> List<Int> {
  boxes = by_number(after.boxes())
  var pages = Set<Int>()
  for box in home.boxes() {
    now = boxes.get(box.number) else continue
    if not home.pages.has(box.page) { continue }
    if look(after.styles, now.style) != look(at_home.work, at_home.box_styles[box.number]) {
      pages.add(box.page)
    }
  }

  pages.keys()
}
