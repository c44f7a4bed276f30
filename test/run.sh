#!/bin/sh
# Tries the built program, $PROGRAM, on real files. It runs in an empty folder.
set -eu

cat > script <<'END'
add-style body font=Georgia size=10
add-page 1 Soccer
add-page 2 Results
add-story season "We won the cup."
add-box season 1 7 body
add-box season 2 10 body
END

"$PROGRAM" build script book
"$PROGRAM" show book 2 > shown
diff - shown <<'END'
page 2 "Results"
  box 2: story season, 8/10, style body font=Georgia size=10
    "the cup."
END
