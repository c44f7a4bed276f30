# Notes

## Rules that must always hold
1. Returning untouched pages leaves the book's contents exactly as they were.
2. A style changed at home never alters a page that stayed in the master.
3. If the same story changed in both places, the return is refused, both texts are shown, and the
   master stays as it was.
4. Nobody's work is lost or doubled: a return that's accepted keeps what was done at home and what
   was done in the master, once each.
5. Every character of a story is in one of its boxes, in order, or is reported as overflow.
6. A saved file is always whole: no two objects share a number, and no box names a missing style or
   page. A crash leaves the old file or the new one.
7. A box that one place added never joins a story that the other place replaced, unless both have
   the same text.
8. A refresh never changes the master, and drops nobody's work except what a choice gave up.
9. With no conflict, refreshing and then returning gives every page the same content and look as
   returning alone would.
10. A return straight after a successful refresh is accepted.
11. Folding changes no box's text or look.
12. Straight after a fold, there's nothing to fold.
13. Pages that were checked out before a fold can still be returned and refreshed.
14. A return never changes the parent of a style that the master has.
15. Home's change to one of the styles that a fold joined never reaches a style that inherited only
    from another of them at home. A child that the fold joined too counts as having inherited from
    both parents, and is no reason for a copy.
16. Pages taken straight after a fold, and returned to an unedited backup from just before it, look
    as they did at home.

## Other rules
- A character is what a reader would count as one, such as a letter with its accent. Spaces and line
  breaks count, and a box may end in the middle of a word.
- A style belongs to a box, so a story can look different from page to page.
- Pages are numbered from 1, and are only added at the end of the master. Pages are never removed,
  and styles only by `fold`. A style's parent never changes by an edit, and a box or picture stays
  on its page.
- A picture is only a file's name. That file is never opened or copied.
- Removing a box keeps the story's text, even if no box is left. Removing a story removes its boxes.
- A checkout doesn't change or lock the master, so two students may take the same page.
- A checkout has every style, and the whole text of each story that has a box on its pages. That
  story's boxes on other pages can't be changed at home, so it can't be removed there either.
- Objects keep their numbers in a checkout. Those added at home are renumbered on return, to follow
  the master's. No number is used twice.
- A new story or style whose name the master already has becomes NAME-2, or the next that's free. A
  style that both places added alike is shared, unless the master's is a copy that home's changes
  have to be made to.
- Where both places added boxes at the same point in a chain, the earlier page goes first, and on
  one page the master's do.
- A story changes when its text does, or when it's removed, and not when only its boxes do. So two
  students can each add a box to one story.
- It's no conflict if both places changed a story to the very same text.
- A story is one text, whichever pages it runs through. So text that was edited at home may move on
  a page that stayed, and the return names those pages.
- A conflict over a box, a picture or a page's title refuses the return, as one over a story does. A
  style that was changed in both places is reported and doesn't refuse, since both are kept.
- A box that a return moved to a copy of its style has changed. So a later return that removed it,
  or gave it another style, is refused, though in the other order both are accepted.
- A place has replaced a story if the story there has a different text than at the checkout, and
  none of the boxes that it had then, whichever edits did that. If the other place added a box to
  it, and the two texts differ, the return is refused and shows both. Making them agree settles it,
  and so does removing the added box.
- Removing something conflicts with any change to it in the other place, and removing a story with
  a box of it that was added, resized or restyled there. If the other place did nothing to the story
  but remove some or all of its boxes, there's no conflict, and the story is gone.
- A box's size and its style can be changed in different places without conflict.
- A style changed at home is changed in the master only if no page that stayed uses it or inherits
  from it. Otherwise the returned pages get a copy, NAME-2. The copy is made even if no returned box
  uses it, and the return says so.
- One of the master's styles that inherits from a copied one is copied too, if the returned pages
  use it, or home changed it or added a style under it. A style that home added moves to the copy.
- Changes to different properties of a style are combined. If both places changed one property, the
  master's style keeps its value, and the returned pages get a copy with home's.
- If another return has moved the pages to a copy of a style since the checkout, home's changes to
  that style are made to the copy too, by the same rules.
- A box added at home follows its page to such a copy. Look at the boxes on its page that had its
  style at the checkout and are still in the master. If there's at least one, and the master gives
  them all the same copy of that style, made since the checkout, the new box takes it, with no line
  of its own in the report. A copy of such a copy counts. Home's style changes then apply as usual.
  A box that was only restyled at home doesn't follow.
- A style changed in the master applies to the returned pages too.
- A checkout changes the book once. Returning it again does nothing, and is refused if it was edited
  since.
- A return is refused by another book, even one built from the same script, and by a backup that's
  from before a page, style or object was added that the checkout knows of. But if as much has been
  added to that backup since, the return may be accepted, and what differs counts as changed in the
  master.
- A refreshed checkout counts as checked out just now, with home's work done again on it. Changes
  combine as in a return, and home's additions get the numbers and names that a return would give.
- A refreshed checkout also holds any story that it had and neither place removed. A story that home
  removed and `master` kept is held only if it has a box on the pages.
- A refresh makes home's changes to the checkout's styles, and to the copies that its pages have
  moved to. A property that both places changed keeps home's value there, and the return reports it
  and keeps both, unless the two agree by then or home has taken the master's.
- A refresh copies a style only to keep apart what a fold joined and home made different, along with
  the heirs that a return would copy. It reports those copies and their conflicts as a return would.
  They then count as added at home, but stay in their families.
- Each conflict that would refuse a return needs a choice in a refresh. The chosen side wins only
  what's disputed. A story that home removed and `master` keeps has all of the master's boxes.
- What the master removed and `home` keeps counts as added at home. Such boxes and pictures are
  numbered after home's other additions, in the order of their old numbers. A story comes back with
  only its boxes on the checkout's pages.
- A box that home removed and `master` keeps is placed among home's new boxes as if the master had
  added it.
- When `home` keeps a box of a story that the master replaced, the story needs a choice too.
- `home` can't remove a story that now has a box on another page.
- `both` makes both changes to a story's text if a space or a line break lies between their
  stretches, which are measured in whole characters. A tab or a no-break space isn't enough.
- A refresh is refused by another book or an older backup, as a return is, and once the checkout has
  changed the book. A malformed or repeated choice is reported before any of those.
- A refreshed checkout and a copy of it from before are one checkout. Once either has changed the
  book, returning the other is refused as an edited one is, unless they hold the same.
- Two files hold the same if `show` and `story` print the same for both, whatever order the styles
  and stories are listed in. A checkout that an earlier version took back has to match exactly.
- `fold` compares settings as they're written, so size 10 isn't size 10.0.
- A copy that was made under the very first saved format counts as added, whatever its name, and
  isn't folded into its original.
- A folded style's name is free again. A later style of that name is another style, even to a
  checkout that has the old one.
- To a checkout from before a fold, a folded style is the one that it was folded into. A box that
  only moved between the two, by the fold or by an edit in either place, hasn't changed. A copy that
  was folded still counts as a copy.
- Home's changes to one of the styles that a fold joined reach the boxes and styles that had it at
  home, by the usual rules, and not all that now share it. Where that makes them differ again, each
  version gets its own copy, so a return can copy a style that was just folded.
- Such a change also takes a copy if any style inherited only from another of them, unless home
  changed both alike. That style may be unused, and may set the changed property itself.
- If only the master gave a joined style to a box or a child, that gets home's changes to the style
  that remains. But if the pages at home use only folded ones, it goes by the first of those.
- A backup from before a fold takes pages from after it, unless they know of a style that has reused
  a folded name. There, a style that was folded later gets home's changes to the one that it was
  folded into. A box that still has it hasn't changed, and keeps it unless home chose another.
- On a terminal, `story` shows a mark in place of each control code other than a tab or a line
  break. A pipe or a file gets the text as it is.
- `build` and `checkout` never replace a file.
