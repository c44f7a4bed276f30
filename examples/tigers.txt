# A three-page yearbook. Boxes and pictures are numbered as they're added, from 1.
add-style body font=Georgia size=10
add-style heading from body size=24 weight=bold
add-style caption from body size=8 slant=italic

add-page 1 Welcome
add-page 2 Soccer
add-page 3 Results

add-story hello "Hello, Tigers!"
add-box hello 1 20 heading

# This story runs through all three pages.
add-story season "It rained all fall. We won the cup anyway, by two goals to one."
add-box season 1 20 body
add-box season 2 23 body
add-box season 3 25 body

add-story team "The team"
add-box team 2 30 caption
add-picture 2 photos/team.jpg
