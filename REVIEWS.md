# Reviews

## 2027-01-08, at b085c0d

### Bugs, worst first

**1. When two exports are joined, the second header is counted as an attempt.**

    printf 'learner,exercise,passed\n1,Print,1\n1,Loops,0\n' > a.csv
    printf 'learner,exercise,passed\n2,Print,0\n2,Loops,1\n' > b.csv
    cat a.csv b.csv | tmp/main - --out chart.svg --plan plan.txt

- Right: line 4 is nobody's attempt, so either it's refused as a bad row, or the answer is one group of
  2 learners, 2 exercises and 4 first attempts.
- Seen: exit 0, with "3 learners, 3 exercises, 5 first attempts". There's a second group, with an
  exercise named "exercise" that "everyone passed", and false cautions about two groups and about who
  goes on. The saved plan is Print, Loops, exercise.
- If the second export is `exercise,learner,passed` and `Print,kid42,0`, the report also shows the id
  kid42 as an exercise, against rule 7 of NOTES.md.

**2. `--out` and `--plan` destroy an input that's piped in as /dev/stdin.**

    cat a.csv | tmp/main /dev/stdin --out a.csv

- Right: exit 1 and nothing saved, as with `-`. NOTES.md says that both options refuse to replace a file
  "that holds just what came by standard input".
- Seen: exit 0, and a.csv is now the SVG. `--plan a.csv` replaces it too. A course list is lost in the
  same way, by `cat course.txt | tmp/main in.csv --course /dev/stdin --out course.txt`, or by `--plan`.

### For the owner to decide
These follow the written rules, or are gaps that README.md or NOTES.md names, but could hurt a teacher.
The first two may matter more than the bugs.

1. **A few learners who get further can hide a step that thousands have shown.** 4,000 learners pass A
   and fail B, and 1,000 do the reverse. B is a steep step, with margins of ±0.04, and the plan adds an
   exercise. Add two who pass A, of whom one passes B and fails C, and one fails B and passes C. Now A
   and B have ±0.98, the step "could be chance", and it's "Plan: No changes." That follows the rule that
   margins meet, but README.md says that it means "too few attempts", and these are 4,000 to 1,000.
   Likewise, with 2,000 learners on eight exercises, three who went on to four more hid a step of 1.46.
   SPEC.md expects only strong students to reach the later exercises, so real courses may have this.
2. **A wall vanishes if those who get past it go on.** 40 pass A and fail B, 30 do the reverse, and 202
   pass both and try Boss, which 200 fail. Boss is a wall, and the plan reviews it. Let the two who
   passed it try C and D, each passing a different one. Now Boss is in their group, as "too easy to
   place, 2 of 202". There's no wall, just a cliff that "could be chance", and "Plan: No changes."
3. **A wall that two groups share is judged for just one.** 40 pass A1 and fail A2 and Boss, and 30 fail
   A1 and pass A2. In another class, 20 pass B1 and fail B2, 15 do the reverse and fail Boss, and 100 pass
   both and fail Boss. So 115 of 115 who passed B2 failed Boss, yet both groups get the all-clear.
4. **`--since` drops returning learners without saying so** (the open question in NOTES.md). 100 learners
   did six exercises last term, and did them again in this one, with 10 newcomers. The chart has 10
   learners. The caution counts last term's 600 rows, and nothing mentions this term's other 600.
5. **The plan acts on a step that a pass mark made.** With ten equally hard exercises and 5,000 learners,
   where passing four of the first five unlocks the rest, it says to add an exercise before the sixth.
   The general caution is shown.
6. **If attempts are numbered from 0, a mid-term export counts second tries.** A learner's only row,
   numbered 1, counts with no caution, though others in the file begin at 0.
7. **A zone is refused unless the time has seconds.** `--since 2027-01-04T10:01+01:00` and
   `--since 2027-01-04+01:00` exit with 2. The message's examples have no zone, so a teacher may drop
   theirs, and get UTC. The file's times have the same limit.
8. **An id that's a line of the course list is copied into the plan,** as README.md says.
9. **README.md's "two minutes" for 3,000 exercises can be eight.** That was with 600 learners who each
   skipped one in twenty. 2,000 such learners took 95 s on 1,000 exercises, and 30,000 took 12 s on 100.

### What else was tried
- 4,000 random schools, with retries, ties, `--since`, `--jump`, `--keep` and `--course`, against a
  separate model. The counts, difficulties, steps, early exercises, walls, advice and saved plans all
  agreed, taking the program's groups, margins and places off the scale as given. Margins were within
  15% of exact ones. Apart from the cautions, each report was that of a file with just the counted rows.
- 27 ways of writing WHEN; a file cut short, doubled or made of the command's own output; outputs that
  are links to inputs, or can't be written; the smallest jump and a huge one.
- Names with markup, control characters and other scripts, looked at in a browser. The only flaw was
  that a finding's line runs off the page if a name has a word of 200 letters.
- 2,000 separate classes, a chain of 301 exercises, and rulers that one learner holds together. Every
  fit settled in seconds.

## 2027-01-08, a second review, at 93502ef
The code is the same, so all of the above stands. This one looked at what that one took as given or
didn't try: the guessed order, groups, cliffs, places off the scale, the histogram and CSV dialects.

### Bugs, worst first

**1. The guessed order is backward if a later exercise numbers its attempts from 0.**

    awk 'BEGIN { print "learner,exercise,passed,attempt"
      for (i = 1; i <= 500; i++) { print i ",Print," (i > 50) ",1"; print i ",Loops," (i <= 50) ",0" }
    }' > a.csv
    tmp/main a.csv --out chart.svg --plan plan.txt

- Right: Print and then Loops, which is a steep step. That's the answer when every row is numbered 1.
  README.md says that 0 and 1 can both number a first attempt, and that the earlier exercise is the one
  that most took first. The file is oldest first, and all 500 took Print first.
- Seen: exit 0, with Loops as number 1. There's no steep step, but a false `Too early: "Loops"`, beyond
  chance, and advice to move it to where it already is. It's the same with times that give only the day.

**2. A valid file is refused for what's in an ignored column, if that's code with semicolons.**

    awk 'BEGIN { print "learner,exercise,passed,code"
      for (i = 0; i < 500; i++) code = code "move(10);\n"
      for (i = 0; i < 2000; i++) print i ",Print," i % 2 ",\"" code "\""
    }' > b.csv
    tmp/main b.csv --out chart.svg

- Right: a chart of 2,000 first attempts, as there is once the semicolons are taken out. The cells are
  properly quoted, and README.md says that other columns are ignored.
- Seen: exit 1, with "line 1: the header needs the columns learner, exercise and passed", which it has.
- It takes long programs or a short file. 2,000 rows are read with 300 lines each, and refused with 400.
  Ten rows are refused with 25 lines each, and two rows with five.

### For the owner to decide
These follow the written rules, or look deliberate, but could hurt a teacher. The first two are likelier
than the bugs in a real course. Below, "100 A+ B-" means that 100 learners passed A and failed B.

The first two start from 100 A+ B- Boss-, 100 A- B+ Boss- and 100 A+ B+ Boss-, so that Boss was failed
by 200 of 200 who passed B.

1. **An optional exercise that three learners tried hides that wall.** Add 2 A+ Bonus- and 1 A- Bonus+,
   with the course A, B, Bonus, Boss. Bonus is now the hardest so far, at +0.46 ±1.64, and the one who
   passed it hasn't tried Boss. So Boss, at 0 of 300, gets "No gaps, no steep steps, and nothing comes
   too early" and "Plan: No changes."
2. **One more fail at that wall takes its advice away.** Add 1 A+ C- and 1 A- C+, with the course A, B,
   Boss, C. Boss is still a wall, and the plan reviews it. Let that last learner fail Boss too. Now Boss,
   at 0 of 301, is only too early, which "could be chance", and it's "Plan: No changes."
3. **A jump up from what everyone passed gets the all-clear.** Take 300 Hello+ A- B-, 5 Hello+ A+ B- and
   5 Hello+ A- B+. The same learners go from 310 passes to 5, with no finding and no advice.
4. **A class with no ruler is told "Plan: No changes."** Take 300 A+ B+ Boss- and 30 A+ B-. It does say
   that there's no ruler, but Boss isn't a wall, and the plan reads as if the course were fine.
5. **The plan bridges a cliff that the course goes down.** Take 20 each of A+ B- C+ D+, A- B+ C+ D+,
   A- B- C+ D- and A- B- C- D+. The hard pair comes first. The only advice is "Bridge the cliff from
   group 2", and nothing says that the two pairs are the wrong way round.
6. **A ruler's histogram can leave out most of those who tried it.** Take 20 each of A+ B- C- D-,
   A- B+ C- D-, A+ B+ C+ D- and A+ B+ C- D+, and 100 A+ B+ C- D-. 140 failed all that they tried on the
   second ruler, but nobody is shown below it, since each learner is counted in just one group. NOTES.md
   says that such learners "are counted beyond it", with no exception, so one of the two should change.
7. **Row order can decide whether there's a wall,** even with `--course` and no retries. One class is
   20 A1+ A2- Boss- and 20 A1- A2+ Boss-, and another is 40 B1+ B2- Boss- and 30 B1- B2+, so they tie for
   Boss. If the first class's rows come first, it's a wall. Otherwise both get the all-clear.
8. **Two stray quotes in an ignored column swallow the rows between them.** With a `code` column, the
   rows `1,A,1,"hi`, `1,B,0,x` and `2,A,0,say hi"` are one attempt, with no caution. That's valid CSV.
9. **`--plan x.svg > x.svg` loses the chart,** with exit 0. With `--out`, it's refused.

### What else was tried
- 6,000 small, sparse schools against a separate model, of which 566 had several rulers and 453 a cliff.
  They agreed on who shares a ruler, each place off the scale and its group, the cliffs' counts and the
  total of learners. So did the bars, compared wherever no skill was at a bin's edge. With no attempt
  numbers, the guessed order only overruled majorities that were in a circle.
- 12,000 lopsided schools, with 1 to 3,000 learners on each path, a plan, and jumps down to 0.01. Every
  fit settled, nothing panicked, and every SVG was well formed.
- About 40 odd files, 18 times and six course lists: other separators, byte-order marks, line endings,
  encodings, and repeated, blank or missing cells and columns. Also 3,000 files with a column of code,
  which were read whole or met bug 2. An empty `,,` row, a tab-separated file with a quote in a name,
  and a time that ends in " UTC" are each refused, with their line numbers.
- Courses of 500 to 1,500 exercises, where each of up to 50,000 learners tried 3 to 60. None took over 4 s.
- Two charts in a browser, with a cliff, a plan, and long and right-to-left names. Names that share their
  first 35 letters look the same beside the ruler, but for their numbers.
