// Folds each style into an earlier one of its family that has become just like it.
part proofs/folding

import ./layout { Layout, with_box_styles }
import ./promises { prints_alike, same_look }
import ./styles { Names, Property, Sources, Style, Styles, inherited, name_in, parents_come_first }

// `into` has the style that took each folded one's place, in the order of the folds.
pub data Folded { book: Layout, sources: Sources, into: Names }

// What the master remembers of one run of `fold`, for pages that were checked out before it.
// `sources` is as it was just before.
pub data Fold { sources: Sources, into: Names }

pub fn fold(book: Layout, sources: Sources) -> Folded {
  claim if parents_come_first(book.styles) { prints_alike(book, result.book) }
  claim is_settled(result.book.styles, result.sources)
  claim if is_settled(book.styles, sources) { result.into.is_empty() }

  founders = find_founders(sources)
  (styles, into) = fold_styles(book.styles, founders)
  proof if parents_come_first(book.styles) { looks_are_kept(book.styles, styles, into) }
  stories = with_box_styles(book.stories, box => name_in(into, box.style))
  Folded {
    book: Layout { ..book, styles, stories },
    // A copy's source may be gone, but its family's founder is never folded.
    sources: founders.filter((name, founder) => name != founder and not into.has(name)),
    into,
  }
}

// For each style that is a copy or has one, the style that started its family.
fn find_founders(sources: Sources) -> Names {
  claim every _, founder in result { result.get(founder) == founder }
  claim if is_flat(sources) {
    every name: Text { name_in(result, name) == name_in(sources, name) }
  }

  var founders = Names()
  for name, source in sources {
    invariant every _, founder in founders { founders.get(founder) == founder }
    invariant if is_flat(sources) {
      every other, founder in founders { founder == name_in(sources, other) }
    }

    invariant every other, _ in sources { _rest.has(other) or founders.has(other) }

    if not founders.has(source) { founders[source] = source }
    if not founders.has(name) { founders[name] = founders[source] }
  }

  founders
}

// Returns the styles that remain, and what each of the others was folded into. Parents come first,
// so a style's parent has been dealt with by the time that it's compared.
fn fold_styles(styles: Styles, founders: Names) -> (Styles, Names) {
  claim if parents_come_first(styles) { is_folded(styles, result.0, result.1) }
  claim all_differ(result.0, founders)
  claim every name, _ in result.0 { not result.1.has(name) }
  claim if all_differ(styles, founders) { result.1.is_empty() }

  var kept = Styles(), into = Names(), first_with = Map<Likeness, Text>()
  for name, style in styles {
    invariant every other, _ in kept {
      styles.has(other) and not _rest.has(other) and not into.has(other)
    }

    invariant every other, _ in into { styles.has(other) and not _rest.has(other) }
    invariant every other, now in kept {
      first_with.get(likeness(name_in(founders, other), now)) == other
    }

    invariant every like, other in first_with {
      kept.get(other) is some(now) and likeness(name_in(founders, other), now) == like
    }

    invariant if parents_come_first(styles) {
      every other, was in styles {
        _rest.has(other) or stands_in(was, kept.get(name_in(into, other)), into)
      }
    }

    invariant if all_differ(styles, founders) {
      into.is_empty()
        and every other, now in kept { styles.has(other) and identical(styles[other], now) }
    }

    moved = Style { ..style, parent: style.parent.map(parent => name_in(into, parent)) }
    key = likeness(name_in(founders, name), moved)
    if first_with.get(key) is some(earlier) {
      into[name] = earlier
    } else {
      first_with[key] = name
      kept[name] = moved
    }
  }

  (kept, into)
}

// A style's family, its parent, and its own value for each property.
type Likeness = (Text, Text?, List<Text?>)

fn likeness(founder: Text, style: Style) -> Likeness {
  (founder, style.parent, Property.all.map(property => style.settings.get(property)))
}
