// Gives what was added at home numbers and names that the master hasn't used meanwhile.
import ./layout { Layout, Story, TextBox }
import ./script { word }
import ./styles { Style, Styles }

// `notes` tells the user of each new number and name.
pub data Renumbered { home: Layout, notes: List<Text> }

// Both places carried on from the checkout's next number, so home's new objects move up past the
// master's.
pub fn new_number(number: Int, base_next: Int, master_next: Int) -> Int {
  if number < base_next { number } else { number - base_next + master_next }
}

pub fn for_return(base: Layout, master: Layout, home: Layout) -> Renumbered {
  // A story that was checked out keeps its name and its text.
  claim every name, _ in base.stories {
    result.home.stories.get(name)?.text == home.stories.get(name)?.text
  }

  // No new story has the name of one in the master.
  claim every name, _ in master.stories {
    base.stories.has(name) or not result.home.stories.has(name)
  }

  var notes = List<Text>()
  var fitted = Layout {
    pages: home.pages,
    next_number: new_number(home.next_number, base.next_number, master.next_number),
  }

  taken_styles = Set.of(master.styles.keys() + home.styles.keys())
  var style_names = Map<Text, Text>()
  for name, style in home.styles {
    moved = Style { ..style, parent: style.parent.map(parent => style_names[parent]) }

    // If both places added the very same style, they share it.
    is_taken =
      not base.styles.has(name) and master.styles.get(name) is some(theirs) and theirs != moved
    new_name: Text = if is_taken { spare_name(name, taken_styles) } else { name }
    if is_taken { notes.push(renamed("style", name, new_name)) }
    style_names[name] = new_name
    fitted.styles[new_name] = moved
  }

  taken_stories = Set.of(base.stories.keys() + master.stories.keys() + home.stories.keys())
  for name, story in home.stories {
    invariant every other, _ in master.stories {
      base.stories.has(other) or not fitted.stories.has(other)
    }

    invariant every other, _ in base.stories {
      fitted.stories.get(other)?.text
        == if _rest.has(other) { none } else { home.stories.get(other)?.text }
    }

    is_taken = not base.stories.has(name) and master.stories.has(name)
    new_name: Text = if is_taken { spare_name(name, taken_stories) } else { name }
    if is_taken { notes.push(renamed("story", name, new_name)) }
    chain = story.chain.map(box => {
      number = new_number(box.number, base.next_number, master.next_number)
      if number != box.number { notes.push("box {box.number} is now box {number}") }
      TextBox { ..box, number, style: style_names[box.style] }
    })

    fitted.stories[new_name] = Story { text: story.text, chain }
  }

  for old_number, picture in home.pictures {
    number = new_number(old_number, base.next_number, master.next_number)
    if number != old_number { notes.push("picture {old_number} is now picture {number}") }
    fitted.pictures[number] = picture
  }

  Renumbered { home: fitted, notes }
}

// Returns the first of NAME-2, NAME-3 and so on that isn't taken. Two different names never get the
// same result, since a name is its result up to the last dash.
pub fn spare_name(name: Str, taken: Set<Text>) -> Text {
  claim not taken.has(result)

  var suffix = 2
  loop {
    candidate = "{name}-{suffix}"
    if not taken.has(candidate) { return candidate }
    suffix += 1
  }
}

fn renamed(kind: Str, name: Str, new_name: Str) -> Text {
  "the new {kind} {word(name)} is now {word(new_name)}, since the master has one of that name"
}
