# Reviews

## 2027-01-08, at b085c0d

### Bugs, worst first

**1. When two exports are joined, the second header is counted as an attempt.**

    printf 'learner,exercise,passed\n1,Print,1\n1,Loops,0\n' > a.csv
    printf 'learner,exercise,passed\n2,Print,0\n2,Loops,1\n' > b.csv
    cat a.csv b.csv | tmp/main - --out chart.svg --plan plan.txt

- Right: line 4 is nobody's attempt, so either it's refused as a bad row, or the answer is one group of
  2 learners, 2 exercises and 4 first attempts.
- Seen: exit 0, with "3 learners, 3 exercises, 5 first attempts". There's a second group, with an
  exercise named "exercise" that "everyone passed", and false cautions about two groups and about who
  goes on. The saved plan is Print, Loops, exercise.
- If the second export is `exercise,learner,passed` and `Print,kid42,0`, the report also shows the id
  kid42 as an exercise, against rule 7 of NOTES.md.

**2. `--out` and `--plan` destroy an input that's piped in as /dev/stdin.**

    cat a.csv | tmp/main /dev/stdin --out a.csv

- Right: exit 1 and nothing saved, as with `-`. NOTES.md says that both options refuse to replace a file
  "that holds just what came by standard input".
- Seen: exit 0, and a.csv is now the SVG. `--plan a.csv` replaces it too. A course list is lost in the
  same way, by `cat course.txt | tmp/main in.csv --course /dev/stdin --out course.txt`, or by `--plan`.

### For the owner to decide
These follow the written rules, or are gaps that README.md or NOTES.md names, but could hurt a teacher.
The first two may matter more than the bugs.

1. **A few learners who get further can hide a step that thousands have shown.** 4,000 learners pass A
   and fail B, and 1,000 do the reverse. B is a steep step, with margins of ±0.04, and the plan adds an
   exercise. Add two who pass A, of whom one passes B and fails C, and one fails B and passes C. Now A
   and B have ±0.98, the step "could be chance", and it's "Plan: No changes." That follows the rule that
   margins meet, but README.md says that it means "too few attempts", and these are 4,000 to 1,000.
   Likewise, with 2,000 learners on eight exercises, three who went on to four more hid a step of 1.46.
   SPEC.md expects only strong students to reach the later exercises, so real courses may have this.
2. **A wall vanishes if those who get past it go on.** 40 pass A and fail B, 30 do the reverse, and 202
   pass both and try Boss, which 200 fail. Boss is a wall, and the plan reviews it. Let the two who
   passed it try C and D, each passing a different one. Now Boss is in their group, as "too easy to
   place, 2 of 202". There's no wall, just a cliff that "could be chance", and "Plan: No changes."
3. **A wall that two groups share is judged for just one.** 40 pass A1 and fail A2 and Boss, and 30 fail
   A1 and pass A2. In another class, 20 pass B1 and fail B2, 15 do the reverse and fail Boss, and 100 pass
   both and fail Boss. So 115 of 115 who passed B2 failed Boss, yet both groups get the all-clear.
4. **`--since` drops returning learners without saying so** (the open question in NOTES.md). 100 learners
   did six exercises last term, and did them again in this one, with 10 newcomers. The chart has 10
   learners. The caution counts last term's 600 rows, and nothing mentions this term's other 600.
5. **The plan acts on a step that a pass mark made.** With ten equally hard exercises and 5,000 learners,
   where passing four of the first five unlocks the rest, it says to add an exercise before the sixth.
   The general caution is shown.
6. **If attempts are numbered from 0, a mid-term export counts second tries.** A learner's only row,
   numbered 1, counts with no caution, though others in the file begin at 0.
7. **A zone is refused unless the time has seconds.** `--since 2027-01-04T10:01+01:00` and
   `--since 2027-01-04+01:00` exit with 2. The message's examples have no zone, so a teacher may drop
   theirs, and get UTC. The file's times have the same limit.
8. **An id that's a line of the course list is copied into the plan,** as README.md says.
9. **README.md's "two minutes" for 3,000 exercises can be eight.** That was with 600 learners who each
   skipped one in twenty. 2,000 such learners took 95 s on 1,000 exercises, and 30,000 took 12 s on 100.

### What else was tried
- 4,000 random schools, with retries, ties, `--since`, `--jump`, `--keep` and `--course`, against a
  separate model. The counts, difficulties, steps, early exercises, walls, advice and saved plans all
  agreed, taking the program's groups, margins and places off the scale as given. Margins were within
  15% of exact ones. Apart from the cautions, each report was that of a file with just the counted rows.
- 27 ways of writing WHEN; a file cut short, doubled or made of the command's own output; outputs that
  are links to inputs, or can't be written; the smallest jump and a huge one.
- Names with markup, control characters and other scripts, looked at in a browser. The only flaw was
  that a finding's line runs off the page if a name has a word of 200 letters.
- 2,000 separate classes, a chain of 301 exercises, and rulers that one learner holds together. Every
  fit settled in seconds.
