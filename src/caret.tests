import ./shorthand { parse }
import ./workout { unfold }

// Returns the numbers of the steps that light up when the caret is at the "|".
fn lit(marked: Str) -> List<Int> {
  caret = marked.find('|') else panic("the caret is marked")
  items = parse(marked.replace("|", "")).items
  words = words_at(items, caret)
  var numbers = List<Int>()
  for index, step in unfold(items) {
    if produces(words, step) { numbers.push(index + 1) }
  }

  numbers
}

test "a leg lights up each time that it's run" {
  expect lit("1 km easy\n3 x (800 m ha|rd, 2 min easy between)") == [2, 4, 6]
  expect lit("1 km easy\n3 x (800 m hard, 2 min easy betw|een)") == [3, 5]
  expect lit("1 km easy, |1 km easy, 1 km easy") == [2]
}

test "the caret counts at either end of the words" {
  expect lit(each("|1 km easy, 1 km hard", "1 km easy|, 1 km hard")) == [1]
  expect lit("2 x (1 km easy, 1 km hard|)") == [2, 4]
}

test "a count or a bracket lights up its whole repeat, and no more" {
  expect lit("1 km easy, 2| x (1 km hard, 1 min rest), 1 km easy") == [2, 3, 4, 5]
  expect lit("2 x (2 x (1 km hard)|, 1 min rest between)") == [1, 2, 4, 5]
}

test "a rung lights up the steps that take its length" {
  expect lit("400-8|00-1200 m (hard, 1 min rest between)") == [3]
  expect lit("2 x 400-800| m (hard, easy)") == [3, 4, 7, 8]
  expect lit("400 t|o 1200 m by 400 (hard, 1 min rest between)") == [1, 3, 5]
  expect lit("400-800 m (|hard, 1 min rest)") == [1, 3]
}

test "words that produce no steps light up nothing" {
  expect lit(each("1 km easy\n|\n1 km easy", "1 km easy # no|te", "1 km easy, oo|ps")).is_empty()
  expect lit("1 x (1 km hard, 1 min re|st between)").is_empty()
}

test "the steps that light up are those that change with the effort at the caret" {
  text = "1 km easy\n2 x (1-2 km (easy, 2 x 9 s easy between), 1 min easy between), 3 x 1 s easy"
  steps = unfold(parse(text).items)
  for caret in 0..text.size {
    if not text[caret..].starts_with("easy") { continue }
    changed = unfold(parse("{text[..caret]}hard{text[caret + 4..]}").items)
    words = words_at(parse(text).items, caret)
    expect steps.map(step => produces(words, step)) == changed.map(step => step.effort == :hard)
  }
}
