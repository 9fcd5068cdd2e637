#!/bin/sh
# Tests the output and exit codes of the built program, $PROGRAM. It runs in an empty folder.
set -eu

# Runs a command, saves what it prints in the files out and err, and checks its exit code.
expect_exit() {
  expected_code=$1
  shift
  code=0
  "$@" > out 2> err || code=$?
  if [ "$code" != "$expected_code" ]; then
    echo "$*: expected exit code $expected_code, but got $code: $(cat err)"
    exit 1
  fi
}

expect_text() {
  grep -qF -- "$2" "$1" || { echo "expected '$2' in $1, but got: $(cat "$1")"; exit 1; }
}

printf 'learner,exercise,passed\na,Print,1\na,Loops,0\nb,Print,0\nb,Loops,1\n' > in.csv
expect_exit 0 "$PROGRAM" in.csv
expect_text out '4 first attempts'

expect_exit 1 "$PROGRAM" - --out in.csv < in.csv
expect_text in.csv 'a,Print,1'

printf 'Print\nLoops\n\n' > course.txt
cat in.csv | expect_exit 1 "$PROGRAM" /dev/stdin --out in.csv
expect_text err '--out is one of the inputs'
cat course.txt | expect_exit 1 "$PROGRAM" in.csv --course /dev/stdin --out new.svg --plan course.txt
expect_text err '--plan is one of the inputs'

# A link can't make the chart replace the plan, even if it leads to a file that isn't there yet.
ln -s new.svg link
expect_exit 1 "$PROGRAM" in.csv --out new.svg --plan link
expect_text err '--plan is the same file as --out'
expect_exit 1 "$PROGRAM" in.csv --out link --plan new.svg
[ ! -e new.svg ]

"$PROGRAM" in.csv --out new.svg --plan /dev/stdout --keep ' Loops ' | cat > out
[ "$(head -n 2 out)" = "$(printf 'Print\nLoops')" ]

# A large school: 10,000 learners try 100 exercises, of which the 30th is far too hard.
awk 'BEGIN {
  srand(1)
  print "learner,exercise,passed"
  for (learner = 1; learner <= 10000; learner++) {
    skill = 6 * rand() - 3
    for (task = 1; task <= 100; task++) {
      difficulty = task == 30 ? 1.5 : task / 25 - 2
      print learner ",Task " task "," (rand() < 1 / (1 + exp(difficulty - skill)))
    }
  }
}' > large.csv
expect_exit 0 "$PROGRAM" large.csv --out large.svg
expect_text out '1,000,000 first attempts'
expect_text out 'Too early: "Task 30"'
[ "$(grep -c '>too early<' large.svg)" = 1 ]

# Its plan moves that one, and nothing is too early in the saved order.
expect_exit 0 "$PROGRAM" large.csv --out large.svg --plan plan.txt
expect_text out 'Plan: Move "Task 30" to just after "Task 8'
[ "$(grep -c '^Plan: ' out)" = 1 ]
[ "$(grep -c '^Task 30$' plan.txt)" = 1 ]
[ "$(grep -v '^Task 30$' plan.txt)" = "$(seq -f 'Task %g' 100 | grep -v '^Task 30$')" ]
expect_text large.svg 'The planned climb, continued'
expect_exit 0 "$PROGRAM" large.csv --out large.svg --course plan.txt
expect_text out 'No gaps, no steep steps, and nothing comes too early.'

# The same school ends in a wall. Its export also has a retry of each first try at the wall, and
# 1,000 learners with nothing but a retry.
awk -F, 'NR == 1 { print $0 ",attempt"; next } { print $0 ",1" }
  $2 == "Task 100" { print $1 ",Boss,0,1"; print $1 ",Boss,1,1" }
  $2 == "Task 100" && $1 <= 1000 { print "late-" $1 ",Boss,1,2" }' large.csv > wall.csv
expect_exit 0 "$PROGRAM" wall.csv --out wall.svg
expect_text out '10,000 learners, 101 exercises, 1,010,000 first attempts'
expect_text out "aren't in the file: 1,000."
expect_text out 'row order alone: 10,000.'
expect_text out 'Wall: "Boss" was failed by'
[ "$(grep -c '>wall<' wall.svg)" = 1 ]

# Five more learners don't hide that wall, by trying a bonus before it or by getting past it.
{ cat wall.csv; printf '%s,1\n' 'v,Task 100,1' v,Bonus,0 'w,Task 100,1' w,Bonus,0 'x,Task 100,0' x,Bonus,1 \
  'y,Task 100,1' y,Finale,0 'z,Task 100,0' z,Boss,0 z,Finale,1; } > extras.csv
{ seq -f 'Task %g' 100; printf 'Bonus\nBoss\nFinale\n'; } > extras.txt
cat extras.csv | expect_exit 0 "$PROGRAM" /dev/stdin --course extras.txt --out wall.svg --plan new.txt
expect_text out 'Plan: Move "Task 30"'
expect_text out 'Plan: Review "Boss", which would be a wall.'
[ "$(grep -c '>wall<' wall.svg)" = 1 ]

# The same school over two terms. Half its learners passed "Retired" last term, and retry it in this.
awk -F, 'NR == 1 { print $0 ",time"; next } { print $0 "," ($1 <= 5000 ? "2026-09-07" : "2027-01-04") }
  $2 == "Task 100" && $1 <= 5000 { print $1 ",Retired,1,2026-09-08"; print $1 ",Retired,0,2027-01-05" }
  ' large.csv > terms.csv
expect_exit 0 "$PROGRAM" terms.csv --out terms.svg --course plan.txt --since 2027-01-04
expect_text out '5,000 learners, 100 exercises, 500,000 first attempts'
expect_text out 'Rows left out as earlier than --since: 505,000.'
expect_text terms.svg 'Rows left out as earlier than --since: 505,000.'

expect_exit 2 "$PROGRAM" missing
expect_text err 'no such file or folder'

expect_exit 0 "$PROGRAM" --help
expect_text out usage
