// Reconnects a story's chain after boxes were added, changed and removed in both places.
import ./layout { TextBox, box_in, boxes_off, by_number, found_by_number, uses_of }
import ./three_way { pick }

// No edit reorders a chain, so the boxes that both places still have are in the same order in both.
// The new boxes are fitted in between those. Home's new boxes have to be renumbered first.
pub fn reconnect(base: [TextBox], master: [TextBox], home: [TextBox]) -> List<TextBox> {
  proved require can_reconnect(base, master, home)

  claim is_reconnected(base, master, home, result)

  proof found_by_number(master)
  proof found_by_number(home)
  in_base = by_number(base)
  in_home = positions(home)

  // Home's chain has been dealt with up to `next`.
  var chain = List<TextBox>(), master_run = List<TextBox>(), next: Size = 0
  for done, box in master {
    invariant next <= home.size
    invariant every link in chain { link == merged_box(base, master, home, link.number) }
    invariant every link in master_run { link == merged_box(base, master, home, link.number) }
    invariant every number: Int {
      uses_of(chain, number) + uses_of(master_run, number)
        == if not in_base.has(number) {
          uses_of(master[..done], number) + uses_of(home[..next], number)
        } else if in_home.has(number) {
          uses_of(master[..done], number)
        } else {
          0
        }
    }

    invariant every pages: Map<Int, Text> {
      if only_changes(pages, base, master, home) {
        boxes_off(chain, pages) + boxes_off(master_run, pages) == boxes_off(master[..done], pages)
      }
    }

    if in_home.get(box.number) is some(at) {
      end = max(next, at)
      chain.append(interleave(master_run, added(home[next..end], in_base)))
      master_run.clear()
      next = end
      chain.push(merge_box(in_base[box.number], box, home[at]))
    } else if not in_base.has(box.number) {
      master_run.push(box)
    }
  }

  whole = chain + interleave(master_run, added(home[next..], in_base))
  prove every link in whole { link == merged_box(base, master, home, link.number) }
  prove every number: Int {
    uses_of(whole, number) == if merged_box(base, master, home, number) is none { 0 } else { 1 }
  }

  whole
}

// The chain has each box that should be there, once, and no other. The master's boxes on pages that
// home didn't touch are as they were, and in the same order.
pub spec fn is_reconnected(
  base: [TextBox],
  master: [TextBox],
  home: [TextBox],
  chain: [TextBox],
) -> Bool {
  (every number: Int {
    uses_of(chain, number) <= 1 and box_in(chain, number) == merged_box(base, master, home, number)
  })
    and every pages: Map<Int, Text> {
      if only_changes(pages, base, master, home) {
        boxes_off(chain, pages) == boxes_off(master, pages)
      }
    }
}

// Neither chain has a number twice, and any box that both have was checked out.
pub spec fn can_reconnect(base: [TextBox], master: [TextBox], home: [TextBox]) -> Bool {
  every number: Int {
    uses_of(master, number) <= 1
      and uses_of(home, number) <= 1
      and (uses_of(master, number) == 0 or uses_of(home, number) == 0 or uses_of(base, number) > 0)
  }
}

// What becomes of the box with this number. It's gone if either place removed it.
pub spec fn merged_box(
  base: [TextBox],
  master: [TextBox],
  home: [TextBox],
  number: Int,
) -> TextBox? {
  was = box_in(base, number) else return box_in(master, number) else box_in(home, number)
  theirs = box_in(master, number) else return none
  mine = box_in(home, number) else return none
  TextBox {
    number: theirs.number,
    page: theirs.page,
    capacity: if mine.capacity == was.capacity { theirs.capacity } else { mine.capacity },
    style: if mine.style == was.style { theirs.style } else { mine.style },
  }
}

// Home added, changed and removed boxes only on these pages, which the master hasn't moved them
// off.
pub spec fn only_changes(
  pages: Map<Int, Text>,
  base: [TextBox],
  master: [TextBox],
  home: [TextBox],
) -> Bool {
  every number: Int {
    if box_in(base, number) is some(was) {
      box_in(home, number) == was
        or if box_in(master, number) is some(theirs) { pages.has(theirs.page) }
    } else {
      if box_in(home, number) is some(mine) { pages.has(mine.page) }
    }
  }
}

// Returns where each box is in the chain, by its number.
fn positions(chain: [TextBox]) -> Map<Int, Size> {
  claim every number: Int { result.has(number) == (uses_of(chain, number) > 0) }
  claim every number, at in result { at < chain.size and chain[at].number == number }

  var found = Map<Int, Size>()
  for at, box in chain { found[box.number] = at }
  found
}

fn added(boxes: [TextBox], in_base: Map<Int, TextBox>) -> List<TextBox> {
  claim every box in result { boxes.has(box) and not in_base.has(box.number) }
  claim every number: Int {
    uses_of(result, number) == if in_base.has(number) { 0 } else { uses_of(boxes, number) }
  }

  boxes.filter(box => not in_base.has(box.number))
}

// Where both places added boxes at the same point, the earlier page goes first, so that the story
// reads forward whoever returns first. Each run keeps its own order.
fn interleave(master: [TextBox], home: [TextBox]) -> List<TextBox> {
  claim every box in result { master.has(box) or home.has(box) }
  claim every number: Int {
    uses_of(result, number) == uses_of(master, number) + uses_of(home, number)
  }

  claim every pages: Map<Int, Text> {
    if every box in home { pages.has(box.page) } {
      boxes_off(result, pages) == boxes_off(master, pages)
    }
  }

  var merged = List<TextBox>(), next: Size = 0
  for done, box in master {
    invariant every number: Int {
      uses_of(merged, number) == uses_of(master[..done], number) + uses_of(home[..next], number)
    }

    invariant every pages: Map<Int, Text> {
      if every link in home { pages.has(link.page) } {
        boxes_off(merged, pages) == boxes_off(master[..done], pages)
      }
    }

    while next < home.size and home[next].page < box.page {
      merged.push(home[next])
      next += 1
    }

    merged.push(box)
  }

  merged + home[next..]
}

fn merge_box(base: TextBox, master: TextBox, home: TextBox) -> TextBox {
  TextBox {
    ..master,
    capacity: pick(base.capacity, master.capacity, home.capacity),
    style: pick(base.style, master.style, home.style),
  }
}
