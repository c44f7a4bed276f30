// Settles conflicts by rewriting a checkout, so that merging it gives what the choices ask for.
//
// A merge lets home win, unless something was removed. So the master wins when home's change is
// undone, and what home removed stays when it's taken out of `base`, as if the master had added it.
import ./checkout { Checkout }
import ./choices { BadChoice, Choices, Side, subject_of }
import ./conflicts { Conflict }
import ./home_styles { HomeStyles }
import ./layout { Layout, TextBox }
import ./promises { text_of }
import ./renumber { new_number }
import ./script { word }
import ./stretches

// `advice` has a line for each story that `both` would settle, or was given and couldn't.
pub data Unsettled { found: List<Conflict>, advice: List<Text> }

// Adds a second of each box and picture that the master removed and a choice keeps, so that all the
// rules for additions apply to it. The merge drops the first. Returns the old numbers, by the new.
pub fn add_again(
  edit checkout: Checkout,
  edit at_home: HomeStyles,
  master: Layout,
  found: [Conflict],
  choices: Choices,
) -> Map<Int, Int> {
  claim identical(checkout.base, old checkout.base)
  claim every name: Text {
    text_of(checkout.work, name) == text_of(old checkout.work, name)
  }

  kept = found
    .filter(conflict => choices.get(subject_of(conflict)) == Side.home)
    .flat_map(conflict => removed_objects(checkout, conflict))
  edit work = checkout.work
  var new_numbers = Map<Int, Int>()
  for number in kept.sorted() {
    new_numbers[number] = work.next_number
    if work.pictures.get(number) is some(picture) { work.pictures[work.next_number] = picture }
    if at_home.box_styles.get(number) is some(style) {
      in_book = new_number(work.next_number, checkout.base.next_number, master.next_number)
      at_home.box_styles[in_book] = style
    }

    work.next_number += 1
  }

  for _, edit story in work.stories {
    story.chain = story.chain.flat_map(box => {
      number = new_numbers.get(box.number) else return List.filled(1, box)
      [box, TextBox { ..box, number }]
    })
  }

  Map.of_pairs(new_numbers.map((old_number, number) => (number, old_number)))
}

// Returns the numbers of home's objects that the master's side of this conflict removed.
fn removed_objects(checkout: Checkout, conflict: Conflict) -> List<Int> {
  match conflict {
    :box(number, none, _) | :picture(number, none, _) => [number]
    :story(name, none, _) => {
      checkout.work.stories[name].chain
        .filter(box => box.number < checkout.base.next_number and checkout.base.pages.has(box.page))
        .map(box => box.number)
    }
    else => []
  }
}

// `add_again` has to come first.
pub fn apply(edit checkout: Checkout, master: Layout, found: [Conflict], choices: Choices) {
  claim checkout.base.next_number == old checkout.base.next_number
  claim if succeeds {
    every conflict in found { choices.has(subject_of(conflict)) }
  }

  claim every name: Text {
    choices.has(:story(name)) or has_same_texts(old checkout, checkout, name)
  }

  check_choices(found, choices)
  stories = stories_by_box(checkout.base)
  var unsettled = List<Conflict>()
  for at, conflict in found {
    invariant checkout.base.next_number == old checkout.base.next_number
    invariant not unsettled.is_empty()
      or every done in found[..at] { choices.has(subject_of(done)) }
    invariant every name: Text {
      choices.has(:story(name)) or has_same_texts(old checkout, checkout, name)
    }

    is_settled = match choices.get(subject_of(conflict)) {
      some(:master) => {
        prefer_master(edit checkout, conflict, stories)
        true
      }
      some(:home) => {
        prefer_home(edit checkout, conflict, master)
        true
      }
      some(:both) => keep_both(edit checkout, conflict)
      none => false
    }

    if not is_settled { unsettled.push(conflict) }
  }

  if not unsettled.is_empty() { fail with_advice(unsettled, checkout.base, choices) }
}

fn check_choices(found: [Conflict], choices: Choices) {
  subjects = Set.of(found.map(subject_of))
  for subject, _ in choices {
    if not subjects.has(subject) {
      fail BadChoice { message: "there's no conflict over {subject.text()}" }
    }
  }
}

// `stories` has each checked-out box's story, by the box's number.
fn prefer_master(edit checkout: Checkout, conflict: Conflict, stories: Map<Int, Text>) {
  match conflict {
    :story(name, some(theirs), some(_)) => choose_text(edit checkout, name, theirs, theirs)
    :story(name, some(_), none) => forget_story(edit checkout, name)
    :story(name, none, _) => checkout.work.stories[name] = checkout.base.stories[name]
    :box(number, some(theirs), _) => prefer_box(edit checkout, stories[number], theirs)
    // A merge drops a box that the master removed, whatever home did to it.
    :box(_, none, _) => {}
    :picture(number, _, _) => checkout.work.pictures[number] = checkout.base.pictures[number]
    :title(page, _, _) => checkout.work.pages[page] = checkout.base.pages[page]
  }
}

fn prefer_home(edit checkout: Checkout, conflict: Conflict, master: Layout) {
  match conflict {
    :story(name, some(theirs), some(mine)) => choose_text(edit checkout, name, theirs, mine)
    :story(name, some(_), none) => check_removal(name, master, checkout.base.pages)
    // A story that the master removed is a new one, with just its new boxes.
    :story(name, none, _) => {
      forget_story(edit checkout, name)
      checkout.work.stories[name].chain.retain(box => box.number >= checkout.base.next_number)
    }
    // The box has been added again, and a merge drops the first.
    :box(_, none, _) => {}
    // So has the picture, but a merge drops the first only if home's change to it is undone.
    :picture(number, none, _) => checkout.work.pictures[number] = checkout.base.pictures[number]
    // A merge already gives these what home did, whether that was a change or a removal.
    :box(_, some(_), _) | :picture(_, some(_), _) | :title(_, _, _) => {}
  }
}

// Returns false if both changes can't be made.
fn keep_both(edit checkout: Checkout, conflict: Conflict) -> Bool {
  :story(name, some(theirs), _) = conflict else return false
  text = with_both_changes(checkout.base, conflict) else return false
  choose_text(edit checkout, name, theirs, text)
  true
}

// Returns the text that `both` gives, or none if it can't settle this conflict.
fn with_both_changes(base: Layout, conflict: Conflict) -> Text? {
  :story(name, some(theirs), some(mine)) = conflict else return none
  stretches.combine(base.stories[name].text, theirs, mine)
}

fn with_advice(take found: List<Conflict>, base: Layout, choices: Choices) -> Unsettled {
  advice = found.filter_map(conflict => advice_on(base, conflict, choices))
  Unsettled { found, advice }
}

fn advice_on(base: Layout, unsettled: Conflict, choices: Choices) -> Text? {
  subject = subject_of(unsettled)
  if choices.get(subject) == Side.both { return "both can't settle {subject.text()}" }
  if with_both_changes(base, unsettled) is none { return none }
  "to keep the changes from each place, choose: {subject.text()} both"
}

spec fn has_same_texts(before: Checkout, after: Checkout, story: Text) -> Bool {
  text_of(after.base, story) == text_of(before.base, story)
    and text_of(after.work, story) == text_of(before.work, story)
}

fn stories_by_box(layout: Layout) -> Map<Int, Text> {
  var stories = Map<Int, Text>()
  for name, story in layout.stories {
    for box in story.chain { stories[box.number] = name }
  }

  stories
}

// The chosen text has to win even if it's the old one, which the master replaced.
fn choose_text(edit checkout: Checkout, name: Str, in_master: Str, chosen: Str) {
  checkout.base.stories[name].text = in_master
  checkout.work.stories[name].text = chosen
}

// The story then counts as added by whichever place still has it.
fn forget_story(edit checkout: Checkout, name: Str) {
  checkout.base.stories.retain((other, _) => other != name)
}

fn check_removal(story: Str, master: Layout, pages: Map<Int, Text>) {
  box = master.stories[story].chain.first_where(box => not pages.has(box.page)) else return
  fail BadChoice {
    message: "story {word(story)} can't be removed, since it now has a box on page {box.page}",
  }
}

// The master's box wins whatever the master changed about it, and stays if home removed it.
fn prefer_box(edit checkout: Checkout, story: Str, theirs: TextBox) {
  edit old_chain = checkout.base.stories[story].chain
  at = old_chain.find_where(box => box.number == theirs.number) else panic("it was checked out")
  edit mine = checkout.work.stories[story].chain.first_where(
    box => box.number == theirs.number
  ) else {
    _ = old_chain.remove(at)
    return
  }

  was = old_chain[at]
  if theirs.capacity != was.capacity { mine.capacity = was.capacity }
  if theirs.style != was.style { mine.style = was.style }
}
