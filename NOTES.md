# Notes

## Open questions about the spec
- **Is it a conflict if a story was changed in both places to the very same text?** We say no. There
  are no two texts to choose between, and making them agree is how a refused return is settled.
- **Does a story "change" when only its boxes do?** We say no: it changes when its text does, or when
  it's removed. Two students can each add a box to one story, on their own pages.
- **May text that was edited at home move on a page that stayed?** We say yes, since a story is one
  text, whichever pages it runs through. The return names those pages.
- **Does every conflict refuse the return?** The spec only says so of stories. We refuse for boxes,
  pictures and page titles too. A style that was changed in both places is reported and doesn't
  refuse, since both versions can be kept.

## Rules that must always hold
1. Returning untouched pages leaves the book's contents exactly as they were.
2. A style changed at home never alters a page that stayed in the master.
3. If the same story changed in both places, the return is refused, both texts are shown, and the
   master stays as it was.
4. Nobody's work is lost or doubled: a return that's accepted keeps what was done at home and what
   was done in the master, once each.
5. Every character of a story is in one of its boxes, in order, or is reported as overflow.
6. A saved file is always whole: no two objects share a number, and no box names a missing style or
   page. A crash leaves the old file or the new one.
