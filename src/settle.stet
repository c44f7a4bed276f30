// Settles conflicts by rewriting a checkout, so that merging it gives what the choices ask for.
//
// A merge lets home win, unless something was removed. So the master wins when home's change is
// undone, and what home removed stays when it's taken out of `base`, as if the master had added it.
import ./checkout { Checkout }
import ./choices { BadChoice, Choices, Side, subject_of }
import ./conflicts { Conflict }
import ./layout { Layout, TextBox }
import ./script { word }

pub data Unsettled { found: List<Conflict> }

pub fn apply(edit checkout: Checkout, master: Layout, found: [Conflict], choices: Choices) {
  subjects = Set.of(found.map(subject_of))
  for subject, _ in choices {
    if not subjects.has(subject) {
      fail BadChoice { message: "there's no conflict over {subject.text()}" }
    }
  }

  stories = stories_by_box(checkout.base)
  var unsettled = List<Conflict>()
  for conflict in found {
    side = choices.get(subject_of(conflict)) else {
      unsettled.push(conflict)
      continue
    }

    match (conflict, side) {
      (:story(_, none, _) | :box(_, none, _) | :picture(_, none, _), :home) => {
        unsettled.push(conflict)
      }
      (:story(name, _, _), _) => settle_story(edit checkout, master, name, side)
      (:box(number, some(theirs), _), :master) => prefer_box(edit checkout, stories[number], theirs)
      (:picture(number, _, _), :master) => {
        checkout.work.pictures[number] = checkout.base.pictures[number]
      }
      (:title(page, _, _), :master) => checkout.work.pages[page] = checkout.base.pages[page]
      (:box(_, none, _), :master)
        | (:box(_, _, _) | :picture(_, _, _) | :title(_, _, _), :home) => {}
    }
  }

  if not unsettled.is_empty() { fail Unsettled { found: unsettled } }
}

fn stories_by_box(layout: Layout) -> Map<Int, Text> {
  var stories = Map<Int, Text>()
  for name, story in layout.stories {
    for box in story.chain { stories[box.number] = name }
  }

  stories
}

fn settle_story(edit checkout: Checkout, master: Layout, name: Text, side: Side) {
  theirs = master.stories.get(name) else {
    checkout.work.stories[name] = checkout.base.stories[name]
    return
  }

  if edit checkout.work.stories.get(name) is some(mine) {
    // Home's text has to win even where it's the old one, which the master replaced.
    checkout.base.stories[name].text = theirs.text
    if side == :master { mine.text = theirs.text }
  } else if side == :master {
    checkout.base.stories.retain((other, _) => other != name)
  } else if theirs.chain.first_where(box => not checkout.base.pages.has(box.page)) is some(box) {
    fail BadChoice {
      message: "story {word(name)} can't be removed, since it now has a box on page {box.page}",
    }
  }
}

// The master's box wins whatever the master changed about it, and stays if home removed it.
fn prefer_box(edit checkout: Checkout, story: Str, theirs: TextBox) {
  edit old_chain = checkout.base.stories[story].chain
  at = old_chain.find_where(box => box.number == theirs.number) else panic("it was checked out")
  edit mine = checkout.work.stories[story].chain.first_where(
    box => box.number == theirs.number
  ) else {
    _ = old_chain.remove(at)
    return
  }

  was = old_chain[at]
  if theirs.capacity != was.capacity { mine.capacity = was.capacity }
  if theirs.style != was.style { mine.style = was.style }
}
