// Tells whether returned pages are the same as those that were returned before.
import bytes
import crc
import ./flow
import ./layout { Layout, Story }
import ./styles { Property }

// Covers just what `show` and `story` print, since a refresh can change the rest with no edit: the
// order of each Map, the next number, and the sizes and styles of boxes on other pages. Masters
// save this, so a change to it has to leave `matches` accepting the old one.
pub fn of(work: Layout) -> u32 {
  pages = work.pages.map((page, title) => (page, title))
  pictures = work.pictures.map((number, picture) => (number, picture.page, picture.file))
  looks = work.styles.map((name, style) => {
    (name, style.parent, Property.all.map(property => style.settings.get(property)))
  })

  stories = work.stories.map((name, story) => {
    (name, story.text, flow.overflow(story), boxes_as_shown(story, work.pages))
  })

  contents =
    (pages.sorted(), pictures.sorted(), looks.sorted_by(it => it.0), stories.sorted_by(it => it.0))
  crc.crc32(0, bytes.encode(contents))
}

// A box's number and page, and its size, style and text if that page was checked out.
type ShownBox = (Int, Int, (Int, Text, Text)?)

fn boxes_as_shown(story: Story, pages: Map<Int, Text>) -> List<ShownBox> {
  var shown = List<ShownBox>()
  for at, piece in flow.pieces(story) {
    box = story.chain[at]
    details = if pages.has(box.page) { some((box.capacity, box.style, piece)) } else { none }
    shown.push((box.number, box.page, details))
  }

  shown
}

// Earlier versions saved a checksum of the layout just as it was stored.
pub fn matches(saved: u32, work: Layout) -> Bool {
  saved == of(work) or saved == crc.crc32(0, bytes.encode(work))
}
