import ./gradebook { Gradebook }
import ./samples { csv_of, grid, random_rows }

fn chart_of(book: Gradebook) -> Text {
  order = course.guess(book)
  draw(panels.of(book, order), order, 1)
}

// What a reader sees, in the order that it's drawn, with a bar after each piece of text.
fn words_in(picture: Str) -> Text {
  texts = picture.lines().filter_map(line => line.strip_suffix("</text>"))
  "|" + texts
    .map(line => "{line.cut_last('>').1 else panic("there's a tag")}|")
    .join("")
    .replace("&#39;", "'")
}

test "what everyone passed or failed is beyond the scale, with no number" {
  words = words_in(chart_of(grid("1100 1010")))
  expect words.contains("|▲ Beyond the top of the scale|4|D|everyone failed|")
  expect words.contains("|▼ Beyond the bottom of the scale|1|A|everyone passed|")
  expect words.contains("|2|B|0.00 ±1.41|")
}

test "each group has a ruler of its own, if it has anything to put on one" {
  words = words_in(chart_of(grid("10... 01... ..10. ..01. ....1")))
  [_, first, second, third] = words.split_text("|Group ").list() else panic("three groups")
  expect first.count("|logits|") == 1 and first.contains("|A|") and not first.contains("|C|")
  expect second.count("|logits|") == 1 and second.contains("|C|") and not second.contains("|A|")
  expect third.count("|logits|") == 0 and third.contains("|E|")
}

test "a gap and an early exercise are highlighted" {
  picture = chart_of(grid("101 101 101 100 001 ".repeat(20) + "010 ".repeat(5)))
  words = words_in(picture)
  expect picture.count("<polygon") == 1 and words.contains("|Gap · ")
  expect words.count("|too early|") == 1 and words.contains("|5 of 105|too early|")
  expect words.contains("|Steep step|")
}

test "with few learners, the highlights have question marks" {
  words = words_in(chart_of(grid("01 01 01 10")))
  expect words.contains("|Gap? · 1.10 logits · 4 learners|") and words.contains("|too early?|")
}

test "a gentle course has no highlights" {
  picture = chart_of(grid("10 10 01"))
  expect not picture.contains("<polygon") and not picture.contains(svg.Color.early.code)
  expect words_in(picture).contains("|No gaps")
}

test "every exercise is named once" (seed: u32) {
  book = gradebook.read(csv_of(random_rows(seed)))
  words = words_in(chart_of(book))
  for name in book.exercises { expect words.count("|{name}|") == 1 }
}

test "a name can't break the markup" {
  picture = chart_of(gradebook.read("learner,exercise,passed\na,<script>&\u{1}x,1\n"))
  expect picture.contains("&lt;script&gt;&amp;\u{fffd}x")
  expect not picture.contains("<script")
}

test "a steep step is a thick line on the climb" {
  steep_line = "stroke='{svg.Color.steep.code}'"
  expect chart_of(grid("10 10 10 01")).count(steep_line) == 1
  expect chart_of(grid("01 01 01 10")).count(steep_line) == 0
}

test "a cliff is reported under the harder ruler" {
  words = words_in(chart_of(grid("1000 0100 1110 1101")))
  expect words.cut_text("|Group 2 of 2").1?.contains("|Cliff|This ruler is above group 1's") == true
}
