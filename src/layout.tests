expect spread([10, 50, 90], 0, 100) == [10, 50, 90]
expect spread([50, 50, 50], 0, 100) == [30, 50, 70]
expect spread([0, 0, 100, 100], 0, 100) == [0, 20, 80, 100]

expect shortened("Loops", 10, 40) == "Loops"
expect shortened("Loops and more", 10, 40) == "Loop…"
expect shortened("循环循环循环", 10, 40) == "循环…"

expect wrapped("Loops and more", 10, 55) == ["Loops and", "more"]
expect wrapped("a 循环循环循环循 b", 10, 45) == ["a", "循环循", "环循环", "循", "b"]

test "a bin holds its lower end" {
  values: List<Logits> = [-0.01, 0, 0.49, 0.5]
  scale = Scale.covering(values, 0)
  expect scale.histogram(values) == [0, 1, 2, 1, 0]
  expect scale.bin_start(2) == 0
}

test "a value is drawn level with its bar" (a: i32, b: i32, rows: u8) {
  value = Logits.units(a)
  scale = Scale.covering([value, Logits.units(b)], rows)
  bin = scale.histogram([value]).find(1) else panic("it's in a bin")
  expect 0
    < scale.y(scale.bin_start(bin + 1))
    <= scale.y(value)
    <= scale.y(scale.bin_start(bin))
    < scale.height()
  expect scale.height() >= (Int(rows) + 2) * row_height
}
