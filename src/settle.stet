// Settles conflicts by rewriting a checkout, so that merging it gives what the choices ask for.
//
// A merge lets home win, unless something was removed. So the master wins when home's change is
// undone, and what home removed stays when it's taken out of `base`, as if the master had added it.
import ./checkout { Checkout }
import ./choices { BadChoice, Choices, Side, subject_of }
import ./conflicts { Conflict }
import ./layout { Layout, TextBox }
import ./promises { text_of }
import ./script { word }
import ./stretches

// `advice` has a line for each story that `both` would settle, or was given and couldn't.
pub data Unsettled { found: List<Conflict>, advice: List<Text> }

// Adds a second of each box and picture that the master removed and a choice keeps, so that all the
// rules for additions apply to it. The merge drops the first. Returns the old numbers, by the new.
pub fn add_again(edit checkout: Checkout, found: [Conflict], choices: Choices) -> Map<Int, Int> {
  claim identical(checkout.base, old checkout.base)
  claim every name: Text {
    text_of(checkout.work, name) == text_of(old checkout.work, name)
  }

  kept = found
    .filter(conflict => choices.get(subject_of(conflict)) == Side.home)
    .flat_map(conflict => removed_objects(checkout, conflict))
  edit work = checkout.work
  var new_numbers = Map<Int, Int>()
  for number in kept.sorted() {
    new_numbers[number] = work.next_number
    if work.pictures.get(number) is some(picture) { work.pictures[work.next_number] = picture }
    work.next_number += 1
  }

  for _, edit story in work.stories {
    story.chain = story.chain.flat_map(box => {
      number = new_numbers.get(box.number) else return List.filled(1, box)
      [box, TextBox { ..box, number }]
    })
  }

  Map.of_pairs(new_numbers.map((old_number, number) => (number, old_number)))
}

// Returns the numbers of home's objects that the master's side of this conflict removed.
fn removed_objects(checkout: Checkout, conflict: Conflict) -> List<Int> {
  match conflict {
    :box(number, none, _) | :picture(number, none, _) => [number]
    :story(name, none, _) => {
      checkout.work.stories[name].chain
        .filter(box => box.number < checkout.base.next_number and checkout.base.pages.has(box.page))
        .map(box => box.number)
    }
    else => []
  }
}

// `add_again` has to come first.
pub fn apply(edit checkout: Checkout, master: Layout, found: [Conflict], choices: Choices) {
  claim checkout.base.next_number == old checkout.base.next_number
  claim if succeeds {
    every conflict in found { choices.has(subject_of(conflict)) }
  }

  claim every name: Text {
    choices.has(:story(name)) or has_same_texts(old checkout, checkout, name)
  }

  subjects = Set.of(found.map(subject_of))
  for subject, _ in choices {
    if not subjects.has(subject) {
      fail BadChoice { message: "there's no conflict over {subject.text()}" }
    }
  }

  stories = stories_by_box(checkout.base)
  var unsettled = List<Conflict>()
  for at, conflict in found {
    invariant checkout.base.next_number == old checkout.base.next_number
    invariant not unsettled.is_empty()
      or every done in found[..at] { choices.has(subject_of(done)) }
    invariant every name: Text {
      choices.has(:story(name)) or has_same_texts(old checkout, checkout, name)
    }

    side = choices.get(subject_of(conflict)) else {
      unsettled.push(conflict)
      continue
    }

    match (conflict, side) {
      (:story(name, some(theirs), _), :both) => {
        if with_both_changes(checkout.base, conflict) is some(text) {
          choose_text(edit checkout, name, theirs, text)
        } else {
          unsettled.push(conflict)
        }
      }
      (_, :both) => unsettled.push(conflict)
      (:story(name, _, _), _) => settle_story(edit checkout, master, name, side)
      (:box(number, some(theirs), _), :master) => prefer_box(edit checkout, stories[number], theirs)
      // A picture that the master removed goes either way, since home's has been added again.
      (:picture(number, _, _), :master) | (:picture(number, none, _), :home) => {
        checkout.work.pictures[number] = checkout.base.pictures[number]
      }
      (:title(page, _, _), :master) => checkout.work.pages[page] = checkout.base.pages[page]
      (:box(_, none, _), _) | (:box(_, _, _) | :picture(_, _, _) | :title(_, _, _), :home) => {}
    }
  }

  if not unsettled.is_empty() {
    advice = unsettled.filter_map(conflict => advice_on(checkout.base, conflict, choices))
    fail Unsettled { found: unsettled, advice }
  }
}

// Returns the text that `both` gives, or none if it can't settle this conflict.
fn with_both_changes(base: Layout, conflict: Conflict) -> Text? {
  :story(name, some(theirs), some(mine)) = conflict else return none
  stretches.combine(base.stories[name].text, theirs, mine)
}

fn advice_on(base: Layout, unsettled: Conflict, choices: Choices) -> Text? {
  subject = subject_of(unsettled)
  if choices.get(subject) == Side.both { return "both can't settle {subject.text()}" }
  if with_both_changes(base, unsettled) is none { return none }
  "to keep the changes from each place, choose: {subject.text()} both"
}

spec fn has_same_texts(before: Checkout, after: Checkout, story: Text) -> Bool {
  text_of(after.base, story) == text_of(before.base, story)
    and text_of(after.work, story) == text_of(before.work, story)
}

fn stories_by_box(layout: Layout) -> Map<Int, Text> {
  var stories = Map<Int, Text>()
  for name, story in layout.stories {
    for box in story.chain { stories[box.number] = name }
  }

  stories
}

fn settle_story(edit checkout: Checkout, master: Layout, name: Text, side: Side) {
  theirs = master.stories.get(name) else return settle_removed_story(edit checkout, name, side)
  if checkout.work.stories.get(name) is some(mine) {
    text = if side == :master { theirs.text } else { mine.text }
    choose_text(edit checkout, name, theirs.text, text)
  } else if side == :master {
    checkout.base.stories.retain((other, _) => other != name)
  } else if theirs.chain.first_where(box => not checkout.base.pages.has(box.page)) is some(box) {
    fail BadChoice {
      message: "story {word(name)} can't be removed, since it now has a box on page {box.page}",
    }
  }
}

// The chosen text has to win even if it's the old one, which the master replaced.
fn choose_text(edit checkout: Checkout, name: Str, in_master: Str, chosen: Str) {
  checkout.base.stories[name].text = in_master
  checkout.work.stories[name].text = chosen
}

// A story that the master removed and home keeps is a new one, with just its new boxes.
fn settle_removed_story(edit checkout: Checkout, name: Text, side: Side) {
  if side == :master {
    checkout.work.stories[name] = checkout.base.stories[name]
  } else {
    checkout.base.stories.retain((other, _) => other != name)
    checkout.work.stories[name].chain.retain(box => box.number >= checkout.base.next_number)
  }
}

// The master's box wins whatever the master changed about it, and stays if home removed it.
fn prefer_box(edit checkout: Checkout, story: Str, theirs: TextBox) {
  edit old_chain = checkout.base.stories[story].chain
  at = old_chain.find_where(box => box.number == theirs.number) else panic("it was checked out")
  edit mine = checkout.work.stories[story].chain.first_where(
    box => box.number == theirs.number
  ) else {
    _ = old_chain.remove(at)
    return
  }

  was = old_chain[at]
  if theirs.capacity != was.capacity { mine.capacity = was.capacity }
  if theirs.style != was.style { mine.style = was.style }
}
