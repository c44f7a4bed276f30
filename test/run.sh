#!/bin/sh
# Tries the built program, $PROGRAM, on real files. It runs in an empty folder.
set -eu

cat > script <<'END'
add-style body font=Georgia size=10
add-page 1 Soccer
add-page 2 Results
add-story season "We won the cup."
add-box season 1 7 body
add-box season 2 10 body
END

"$PROGRAM" build script book
cp book original
"$PROGRAM" checkout book 1 home
"$PROGRAM" return book home
cmp book original

"$PROGRAM" edit home set-style body size=14
"$PROGRAM" return book home
"$PROGRAM" show book 2 > shown
diff - shown <<'END'
page 2 "Results"
  box 2: story season, 8/10, style body font=Georgia size=10
    "the cup."
END

"$PROGRAM" checkout book 2 late
"$PROGRAM" edit late set-text season Won
"$PROGRAM" edit book set-text season Lost
code=0
"$PROGRAM" return book late > shown || code=$?
test "$code" = 1
grep -q 'master: "Lost"' shown
grep -q 'home:   "Won"' shown

code=0
"$PROGRAM" edit book set-text season "$(printf 'caf\351')" 2> shown || code=$?
test "$code" = 2
grep -q "isn't UTF-8" shown
