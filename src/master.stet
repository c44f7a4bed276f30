// The master book, and which checkouts it will take back.
import bytes { Bytes }
import crc
import uuid { Uuid }
import ./checkout { Checkout, is_home_work }
import ./layout { Layout, has_every_page, holds_together }
import ./merge
import ./restyle { Sources }

pub data Master {
  book_id: Uuid,
  layout: Layout,
  // The checksum of each checkout that has changed the book, by its id. Without this, a second
  // return would add its new boxes again.
  returned: Map<Uuid, u32> = Map(),
  style_sources: Sources = Map(),
}

pub type Returned = changed(notes: List<Text>) | unchanged | repeated

pub table Refusal | reason: Str {
  other_book      | "these pages are from another book"
  older_copy      | "this master is an older or separate copy of the one that these pages came from"
  spent           | "these pages were returned before, and edited since. Check them out again"
}

// Says what's wrong with a master that doesn't hold together.
pub fn Master.flaw(self) -> Text? {
  claim if result is none { holds_together(@layout) and has_every_page(@layout) }

  if @style_sources.any((name, _) => not @layout.styles.has(name)) {
    return "a copied style is missing"
  }

  @layout.flaw(is_whole_book: true)
}

pub fn Master.take_back(edit self, checkout: Checkout) -> Returned {
  // Both were checked as they were read.
  proved require holds_together(@layout), is_home_work(checkout.base, checkout.work)

  claim if fails or checkout.work == checkout.base { identical(self, old self) }

  if checkout.book_id != @book_id { fail Refusal.other_book }
  if not checkout.could_be_from(@layout) { fail Refusal.older_copy }

  checksum = crc.crc32(0, bytes.encode(checkout.work))
  if @returned.get(checkout.id) is some(earlier) {
    if earlier != checksum { fail Refusal.spent }
    return :repeated
  }

  merged = merge.fit(@layout, @style_sources, checkout.base, checkout.work)
  if merged.book == @layout { return :unchanged }
  @layout = merged.book
  @style_sources = merged.sources
  @returned[checkout.id] = checksum
  :changed(merged.notes)
}
