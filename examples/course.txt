Say hello
Move the cat
Change colors
Draw a square
Repeat ten times
Nested loops
Keep a score
If it touches the wall
Ask a question
Guess my number
Make a function
Shopping list
Bouncing ball
Sort the cards
Escape the maze
Recursive snowflake
