#!/bin/sh
# Runs each command on a book far larger than a real one: 2,000 pages, 22,000 boxes and 3 MB of text.
set -eu

awk 'BEGIN {
  for (i = 0; i < 100; i++) text = text "Go Tigers! Olé "
  print "add-style s0 font=Georgia size=10"
  for (i = 1; i < 200; i++) print "add-style s" i " from s" int(i / 2)
  print "add-story long \"" text "\""
  for (page = 1; page <= 2000; page++) {
    print "add-page " page " Title"
    print "add-story t" page " \"" text "\""
    for (i = 0; i < 10; i++) print "add-box t" page " " page " 150 s" (page + i) % 200
    print "add-box long " page " 1 s0"
    print "add-picture " page " p" page ".jpg"
  }
}' > script
"$PROGRAM" build script book
"$PROGRAM" show book 1001-2000 > before

"$PROGRAM" checkout book 1-1000 home
awk 'BEGIN {
  print "set-style s0 font=Futura"
  for (page = 1; page <= 1000; page++) {
    print "append-text t" page " !"
    print "resize-box " page * 12 - 2 " 151"
    print "add-picture " page " new.jpg"
  }
}' | "$PROGRAM" apply home - > /dev/null

# One student adds a box to each of those pages, and will return once their styles are copied.
"$PROGRAM" checkout book 1-1000 late
awk 'BEGIN {
  for (page = 1; page <= 1000; page++) print "add-box t" page " " page " 1 s" page % 200
}' | "$PROGRAM" apply late - > /dev/null

# Another refreshes the other half of the book, and has 4,002 conflicts to settle.
cp book rival
"$PROGRAM" checkout rival 1001-2000 stale
awk 'BEGIN {
  print "append-text long !"
  for (page = 1001; page <= 2000; page++) {
    print "set-title " page " Home"
    print "append-text t" page " !"
    print "resize-box " page * 12 - 2 " 151"
    print "set-picture " page * 12 " kept.jpg"
  }
  print "resize-box 23999 9"
}' | "$PROGRAM" apply stale - > /dev/null
awk -v text="$("$PROGRAM" story book long)" 'BEGIN {
  print "set-text long \"Oh, " text "\""
  for (page = 1001; page <= 2000; page++) {
    print "set-title " page " Master"
    print "set-text t" page " \"Oh, " text "\""
    print "remove-box " page * 12 - 2
    print "remove-picture " page * 12
  }
  print "resize-box 23999 2"
}' | "$PROGRAM" apply rival - > /dev/null
choices=$(awk 'BEGIN {
  print "story long both box 23999 home"
  for (page = 1001; page <= 2000; page++) {
    print "title " page " master story t" page " both box " page * 12 - 2 " home"
    print "picture " page * 12 " home"
  }
}')
"$PROGRAM" refresh rival stale $choices > report
test "$(grep -c '^  kept: ' report)" = 4002
test "$(grep -c ' is now ' report)" = 2000
"$PROGRAM" return rival stale > /dev/null
"$PROGRAM" show stale 1001-2000 > refreshed
"$PROGRAM" show rival 1001-2000 | cmp - refreshed
test "$(grep -c '^    "Oh, Go Tigers' refreshed)" = 1000
test "$(grep -c ': kept.jpg' refreshed)" = 1000

# Eight more students add a picture each, and everybody returns at the same time.
for student in 1 2 3 4 5 6 7 8; do
  "$PROGRAM" checkout book "$student" "home$student"
  "$PROGRAM" edit "home$student" add-picture "$student" new.jpg
done
returns=
for file in home*; do
  "$PROGRAM" return book "$file" > /dev/null &
  returns="$returns $!"
done
for pid in $returns; do wait "$pid"; done
"$PROGRAM" return book late > /dev/null

"$PROGRAM" show book 1001-2000 | cmp - before
"$PROGRAM" show book > after
test "$(grep -c ': new.jpg' after)" = 1008
test "$(grep -c '^  box .*font=Futura' after)" = 12000
test "$(grep -c '^overflow' after)" = 0

# The editor takes that font too, and folds all 200 copies while a student has half the book.
"$PROGRAM" checkout book 501-1500 early
"$PROGRAM" edit early set-style s0-2 color=red
"$PROGRAM" edit book set-style s0 font=Futura
"$PROGRAM" show book 1-2000 | sed 's/-2 font=/ font=/' > before
cp book backup
"$PROGRAM" fold book > report
test "$(grep -c '^folded ' report)" = 200
test "$("$PROGRAM" fold book)" = "nothing to fold"
"$PROGRAM" show book 1-2000 | cmp - before

# Pages from after the fold go to the backup from before it, twice.
"$PROGRAM" checkout book 501-1500 recent
"$PROGRAM" edit recent set-style s0 color=blue
"$PROGRAM" return backup recent > /dev/null
"$PROGRAM" return backup recent | grep -q '^already returned'
"$PROGRAM" show recent 501-1500 | sed 's/, style [^ ]*//' > looks
"$PROGRAM" show backup 501-1500 | sed 's/, style [^ ]*//' | cmp - looks

# The pages from before the fold come back the same with a refresh as without.
cp book direct
"$PROGRAM" return direct early > /dev/null
"$PROGRAM" refresh book early > /dev/null
"$PROGRAM" return book early > /dev/null
"$PROGRAM" show book 1-2000 > after
"$PROGRAM" show direct 1-2000 | cmp - after
test "$(grep -c '^  box .*color=red' after)" = 6000
