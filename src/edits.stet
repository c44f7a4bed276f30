// The edits that build and change a layout.
import ./layout { Capacity, Layout, Picture, Story, TextBox }
import ./script { word }
import ./styles { Property, Settings, Style }

pub type Edit =
  | add_page(page: Int, title: Text)
  | add_style(name: Text, parent: Text?, changes: List<SettingChange>)
  | add_story(name: Text, text: Text)
  | add_box(story: Text, page: Int, capacity: Capacity, style: Text, place: Place)
  | add_picture(page: Int, file: Text)
  | set_title(page: Int, title: Text)
  | set_style(name: Text, changes: List<SettingChange>)
  | set_text(story: Text, text: Text)
  | append_text(story: Text, text: Text)
  | resize_box(number: Int, capacity: Capacity)
  | restyle_box(number: Int, style: Text)
  | set_picture(number: Int, file: Text)
  | remove_story(name: Text)
  | remove_box(number: Int)
  | remove_picture(number: Int)

// With no value, the style goes back to inheriting the property.
pub data SettingChange { property: Property, value: Text? }

// Where a new box goes in its chain.
pub type Place = last | before(Int) | after(Int)

pub data BadEdit { message: Text }

pub fn apply(edit layout: Layout, change: Edit) {
  match change {
    :add_page(page, title) => {
      next = layout.pages.size + 1
      if page != next {
        fail BadEdit { message: "the next page is {next}, not {page}" }
      }

      layout.pages[page] = title
    }
    :add_style(name, parent, changes) => {
      check_new_name("style", name, layout.styles.has(name))
      if parent is some(parent_name) { check_style(layout, parent_name) }
      layout.styles[name] = Style { parent, settings: changed(Settings(), changes) }
    }
    :add_story(name, text) => {
      check_new_name("story", name, layout.stories.has(name))
      layout.stories[name] = Story { text }
    }
    :add_box(story, page, capacity, style, place) => {
      check_story(layout, story)
      check_page(layout, page)
      check_style(layout, style)
      edit chain = layout.stories[story].chain
      box = TextBox { number: layout.next_number, page, capacity, style }
      chain.insert(position(chain, place), box)
      layout.next_number += 1
    }
    :add_picture(page, file) => {
      check_page(layout, page)
      check_file(file)
      layout.pictures[layout.next_number] = Picture { page, file }
      layout.next_number += 1
    }
    :set_title(page, title) => {
      check_page(layout, page)
      layout.pages[page] = title
    }
    :set_style(name, changes) => {
      check_style(layout, name)
      layout.styles[name].settings = changed(layout.styles[name].settings, changes)
    }
    :set_text(story, text) => {
      check_story(layout, story)
      layout.stories[story].text = text
    }
    :append_text(story, text) => {
      check_story(layout, story)
      layout.stories[story].text.add(text)
    }
    :resize_box(number, capacity) => {
      (story, at) = find_box(layout, number)
      layout.stories[story].chain[at].capacity = capacity
    }
    :restyle_box(number, style) => {
      check_style(layout, style)
      (story, at) = find_box(layout, number)
      layout.stories[story].chain[at].style = style
    }
    :set_picture(number, file) => {
      check_picture(layout, number)
      check_file(file)
      layout.pictures[number].file = file
    }
    :remove_story(name) => {
      check_story(layout, name)
      for box in layout.stories[name].chain { check_is_here(layout, box) }
      layout.stories.retain((other, _) => other != name)
    }
    :remove_box(number) => {
      (story, at) = find_box(layout, number)
      _ = layout.stories[story].chain.remove(at)
    }
    :remove_picture(number) => {
      check_picture(layout, number)
      layout.pictures.retain((other, _) => other != number)
    }
  }
}

// Returns the name of the box's story, and the box's position in that chain.
fn find_box(layout: Layout, number: Int) -> (Text, Size) {
  for name, story in layout.stories {
    at = story.chain.find_where(box => box.number == number) else continue
    check_is_here(layout, story.chain[at])
    return (name, at)
  }

  fail BadEdit { message: "there's no box {number}" }
}

fn changed(take settings: Settings, changes: [SettingChange]) -> Settings {
  for change in changes {
    if change.value is some(value) {
      if not change.property.allows(value) {
        fail BadEdit { message: "{change.property.name} has to be {change.property.expected}" }
      }

      settings[change.property] = value
    } else {
      settings.swap_remove(change.property)
    }
  }

  settings
}

fn position(chain: [TextBox], place: Place) -> Size {
  match place {
    :last => chain.size
    :before(number) => position_of(chain, number)
    :after(number) => position_of(chain, number) + 1
  }
}

fn position_of(chain: [TextBox], number: Int) -> Size {
  chain.find_where(box => box.number == number)
    else fail BadEdit { message: "that story has no box {number}" }
}

fn check_new_name(kind: Str, name: Str, is_taken: Bool) {
  if name.is_blank() { fail BadEdit { message: "a {kind} needs a name" } }
  if is_taken {
    fail BadEdit { message: "there's already a {kind} {word(name)}" }
  }
}

fn check_page(layout: Layout, page: Int) {
  if not layout.pages.has(page) { fail BadEdit { message: "page {page} isn't in this file" } }
}

// Lifted pages know of the boxes that their stories pass through elsewhere, but can't change them.
fn check_is_here(layout: Layout, box: TextBox) {
  if not layout.pages.has(box.page) {
    fail BadEdit { message: "box {box.number} is on page {box.page}, which stayed in the master" }
  }
}

fn check_picture(layout: Layout, number: Int) {
  if not layout.pictures.has(number) { fail BadEdit { message: "there's no picture {number}" } }
}

fn check_style(layout: Layout, name: Str) {
  if not layout.styles.has(name) { fail BadEdit { message: "there's no style {word(name)}" } }
}

fn check_story(layout: Layout, name: Str) {
  if not layout.stories.has(name) { fail BadEdit { message: "there's no story {word(name)}" } }
}

fn check_file(file: Str) {
  if file.is_blank() { fail BadEdit { message: "a picture needs a file name" } }
}
