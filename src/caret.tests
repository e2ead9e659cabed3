import ./shorthand { parse }
import ./workout { max_steps, unfold }

// Returns the numbers of the steps that light up when the caret is at the "|".
fn lit(marked: Str) -> List<Int> {
  caret = marked.find('|') else panic("the caret is marked")
  items = parse(marked.replace("|", "")).items
  words = words_at(items, caret)
  var numbers = List<Int>()
  for index, step in unfold(items) {
    if produces(words, step) { numbers.push(index + 1) }
  }

  numbers
}

test "a leg lights up each time that it's run" {
  expect lit("1 km easy\n3 x (800 m ha|rd, 2 min easy between)") == [2, 4, 6]
  expect lit("1 km easy\n3 x (800 m hard, 2 min easy betw|een)") == [3, 5]
  expect lit("1 km easy, |1 km easy, 1 km easy") == [2]
}

test "a target's words belong to its step" {
  expect lit("2 x (800 m hard |@ 4:00/km, 2 min easy)") == [1, 3]
  expect lit("2 x (800 m hard, 2 min at 6:00/k|m between)") == [2]
  expect lit("400-800-1200 m (@ 5|k pace, 2 min easy @ 6:00/km between)") == [1, 3, 5]
  expect lit("400-8|00-1200 m (@ 5k pace, 2 min easy @ 6:00/km between)") == [3]
}

test "the caret counts at either end of the words" {
  expect lit(each("|1 km easy, 1 km hard", "1 km easy|, 1 km hard")) == [1]
  expect lit("2 x (1 km easy, 1 km hard|)") == [2, 4]
}

test "a count or a bracket lights up its whole repeat, and no more" {
  expect lit("1 km easy, 2| x (1 km hard, 1 min rest), 1 km easy") == [2, 3, 4, 5]
  expect lit("2 x (2 x (1 km hard)|, 1 min rest between)") == [1, 2, 4, 5]
}

test "a rung lights up the steps that take its length" {
  expect lit("400-8|00-1200 m (hard, 1 min rest between)") == [3]
  expect lit("2 x 400-800| m (hard, easy)") == [3, 4, 7, 8]
  expect lit("400 t|o 1200 m by 400 (hard, 1 min rest between)") == [1, 3, 5]
  expect lit("400-800 m (|hard, 1 min rest)") == [1, 3]
}

test "a rung's unit is part of it, unless earlier rungs take that unit too" {
  expect lit(each("1 km-2 k|m-3 km hard", "1 km-2 km|-3 km hard")) == [2]
  expect lit("400-800 m-1 k|m hard") == [3]
  expect lit("1:00-90 s| hard") == [2]
  expect lit(each("1-2-3 k|m hard", "1-1:30-2 m|in hard")) == [1, 2, 3]
}

test "words that produce no steps light up nothing" {
  expect lit(each("1 km easy\n|\n1 km easy", "1 km easy # no|te", "1 km easy, oo|ps")).is_empty()
  expect lit("1 x (1 km hard, 1 min re|st between)").is_empty()
}

test "the steps that light up are those that change with the effort at the caret" {
  text = "1 km easy\n2 x (1-2 km (easy, 2 x 9 s easy between), 1 min easy between), 3 x 1 s easy"
  steps = unfold(parse(text).items)
  for caret in 0..text.size {
    if not text[caret..].starts_with("easy") { continue }
    changed = unfold(parse("{text[..caret]}hard{text[caret + 4..]}").items)
    words = words_at(parse(text).items, caret)
    expect steps.map(step => produces(words, step)) == changed.map(step => step.effort == :hard)
  }
}

// A model that writes random shorthand. It numbers each leg, rung and repeat as it writes it, and
// has each step list the numbers that it came from, so it never compares two ranges of the text.
type Few = Int where 1 <= it <= 2

type Rungs = range | shared_unit | own_units

type Sketch =
  | leg
  | rung_leg
  | target_leg
  | repeat(Few, Sketch, Sketch?)
  | bare_repeat(Few, Sketch)
  | ladder(Rungs, Sketch?, Sketch?)
  | bare_ladder

type Separator = comma | tight_comma | new_line | comment | mistake

// `meters` is none until a ladder gives the step its length.
data ModelStep { parts: List<Size>, meters: Int? }

// `part_at` has the number of the part that a caret at each offset is in.
type Writer { text: Text = "", part_at: Map<Size, Size> = Map(), part_count: Size = 0 }

// Numbers what has been written since `start`, apart from the smaller parts in it.
fn Writer.end_part(edit self, start: Size) -> Size {
  @part_count += 1
  for offset in start..=@text.size { _ = @part_at.get_or_insert(offset, @part_count) }
  @part_count
}

fn Writer.add_part(edit self, words: Str) -> Size {
  start = @text.size
  @text.add(words)
  @end_part(start)
}

// `suffix` is the "between" that ends a recovery.
fn Writer.item(edit self, sketch: Sketch, in_ladder: Bool, suffix: Str = "") -> List<ModelStep> {
  start = @text.size
  var steps: List<ModelStep> = match sketch {
    :rung_leg if in_ladder => @leg("hard", none)
    :target_leg if in_ladder => @leg("@ 4:00/km", none)
    :target_leg => @leg("{start + 1} m easy at 6:00/mi", start + 1)
    :leg | :rung_leg => @leg("{start + 1} m easy", start + 1)
    :repeat(count, work, recovery) => {
      @text.add("{count} x ( ")
      work_steps = @item(work, in_ladder)
      List.filled(count, work_steps).join(@recovery(recovery, in_ladder))
    }
    :bare_repeat(count, work) => {
      @text.add("{count}×")
      List.filled(count, @item(work, in_ladder)).join([])
    }
    :ladder(style, more, recovery) => @ladder(style, more, recovery)
    :bare_ladder => {
      rungs = @rungs(:shared_unit)
      effort = @add_part("tempo")
      rungs.map(((rung, meters)) => ModelStep { parts: [effort, rung], meters })
    }
  }

  @text.add(suffix)
  part = @end_part(start)
  steps.truncate(max_steps + 1)
  for edit step in steps { step.parts.push(part) }
  steps
}

fn Writer.leg(edit self, words: Str, meters: Int?) -> List<ModelStep> {
  @text.add(words)
  [ModelStep { parts: [], meters }]
}

// Writes the recovery, if there's one, and closes the bracket.
fn Writer.recovery(edit self, recovery: Sketch?, in_ladder: Bool) -> List<ModelStep> {
  var steps = List<ModelStep>()
  if recovery is some(sketch) {
    @text.add(", ")
    steps = @item(sketch, in_ladder, " between")
  }

  @text.add(")")
  steps
}

// Returns each rung's number and meters. A range's words are one part.
fn Writer.rungs(edit self, style: Rungs) -> List<(Size, Int)> {
  first = @add_part(match style {
    :range => "200 to 400 m by 200"
    :shared_unit => "200"
    :own_units => "200 m"
  })

  if style != :range { @text.add("-") }
  second = match style {
    :range => first
    :shared_unit => @add_part("400")
    :own_units => @add_part("0.4km")
  }

  @text.add(if style == :shared_unit { " m " } else { " " })
  [(first, 200), (second, 400)]
}

fn Writer.ladder(edit self, style: Rungs, more: Sketch?, recovery: Sketch?) -> List<ModelStep> {
  rungs = @rungs(style)
  @text.add("(")
  var work = @item(:rung_leg, in_ladder: true)
  if more is some(sketch) {
    @text.add(",")
    work += @item(sketch, in_ladder: true)
  }

  between = @recovery(recovery, in_ladder: true)
  on_rung(work + between, rungs[0]) + on_rung(work, rungs[1])
}

fn on_rung(steps: [ModelStep], rung: (Size, Int)) -> List<ModelStep> {
  steps.map(step => match step.meters {
    some(_) => step
    none => ModelStep { parts: step.parts + [rung.0], meters: rung.1 }
  })
}

table separator_text(separator: Separator) -> Str {
  :comma       => ",  "
  :tight_comma => ","
  :new_line    => "\r\n\n"
  :comment     => " # 日本, 1 km easy\n"
  :mistake     => ", 2 é (1 km easy, oops), "
}

test "wherever the caret is, the steps that light up are those of a plain model" (
  items: List<(Sketch, Separator)>,
) {
  var writer = Writer {}, model = List<ModelStep>()
  for (sketch, separator) in items.first_items(4) {
    model += writer.item(sketch, in_ladder: false)
    writer.text.add(separator_text(separator))
  }

  model.truncate(max_steps + 1)
  read = parse(writer.text).items
  steps = unfold(read)
  expect steps.map(step => if step.length.value is :meters(meters) { meters } else { -1 })
    == model.map(step => step.meters else 0)

  // Neighboring carets mostly find the same words, and those needn't be tried again.
  var found = List.filled_by(
    writer.text.size + 1,
    caret => (words_at(read, caret), writer.part_at.get(caret) else 0),
  )
  found.dedup()
  for (words, part) in found {
    expect steps.map(step => produces(words, step)) == model.map(step => step.parts.has(part))
  }
}

// This is also where `parse` has its claim about the layout tried on text that's nearly right.
test "while a stretch is still to be typed, the caret in a leg lights only that leg" (
  first: Sketch,
  second: Sketch,
  gap_start: u8,
  gap_size: u8,
) {
  var writer = Writer {}
  _ = writer.item(:repeat(1, first, second), in_ladder: false)
  whole = writer.text
  before = whole.first_bytes(gap_start % whole.size)
  items = parse(before + whole.last_bytes(max(whole.size - before.size - gap_size, 0))).items
  steps = unfold(items).first_items(50)
  for step in steps {
    words = words_at(items, step.words.end)
    expect steps.all(other => produces(words, other) == (other.words == step.words))
  }
}

test "where a rung meets its effort, the caret is in the rung" {
  expect lit("1:00-2:00|hard") == [2] and lit("1:00-2:00h|ard") == [1, 2]
}
