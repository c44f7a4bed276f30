// Words what a return or a refresh did about home's style changes.
import ./layout { Layout, styles_in_use }
import ./script { word }
import ./style_wishes { Dispute }
import ./styles { Sources, with_ancestors }

// Two versions of a style can have the same dispute, which gets one line.
pub fn for_disputes(disputes: [Dispute]) -> List<Text> { Set.of(disputes.map(dispute_text)).keys() }

fn dispute_text(dispute: Dispute) -> Text {
  subject = "style {word(dispute.version.style)}'s {dispute.property.name}"
  theirs = dispute.in_master.map(word) else "unset"
  mine = dispute.at_home.map(word) else "unset"
  "conflict: {subject} is {theirs} in the master and {mine} at home, so both are kept"
}

// The boxes on `pages` have already moved to the copies.
pub fn for_copies(book: Layout, pages: Map<Int, Text>, copies: Sources) -> List<Text> {
  (returned, _) = styles_in_use(book.stories, pages)
  in_use = with_ancestors(book.styles, returned)
  copies.map((copy_name, name) => {
    fate = if in_use.has(copy_name) {
      "the returned pages have their own version, {word(copy_name)}"
    } else {
      "home's version is kept as {word(copy_name)}, which no box uses"
    }

    "style {word(name)} stays as it is, and {fate}"
  })
}
