// Reads the shorthand. The text is usually half typed, so a mistake only loses the part that it's
// in, as far as the next comma, and never affects another line.
//
//     list  = entry { "," entry }
//     entry = item [ "between" [ "repeats" ] ]
//     item  = count "x" ( "(" list ")" | item )
//           | length leg
//           | rungs ( "(" list ")" | leg )
//           | leg                                 (inside a ladder, for the length of each rung)
//     leg   = effort [ target ] | target
import ./layout { is_laid_out }
import ./lengths { read_lengths }
import ./measure { Amount, Effort }
import ./numbers { whole_value }
import ./source { Line, Mistake, Span, Token, each_line }
import ./target { begins_target, is_at_target, read_target }
import ./workout { Item, Leg, Repeat, Rounds, WrittenLength }

pub data Reading { items: List<Item> = [], mistakes: List<Mistake> = [] }

type Parser { line: Line, mistakes: List<Mistake> = [] }

// The items of a list, with the ones that are marked `between` set apart.
data Body { work: List<Item> = [], between: List<Item> = [] }

pub fn parse(text: Str) -> Reading {
  // The caret's claims rest on this.
  tested claim is_laid_out(result.items)

  var reading = Reading {}
  each_line(text, (line, offset) => {
    var parser = Parser { line: Line.of(line, offset) else return }
    body = parser.list([], in_brackets: false) catch TooDeep {} {
      reading.mistakes.push(parser.line.mistake("These repeats are nested too deeply."))
      return
    }

    reading.items.extend(body.work)
    reading.mistakes.extend(parser.mistakes)
  })

  reading
}

fn Parser.list(edit self, rungs: [WrittenLength], in_brackets: Bool) -> Body {
  var body = Body {}
  while not @is_at_list_end(in_brackets) {
    start = @line.position
    known_mistakes = @mistakes.size
    @entry(edit body, rungs, in_brackets) catch Mistake(mistake) {
      // A mistake inside the brackets is the cause of this one, and says more.
      if @mistakes.size == known_mistakes { @mistakes.push(mistake) }
      @line.position = start
      @line.skip_to_comma(in_brackets)
    }

    _ = @line.eat(",")
  }

  body
}

fn Parser.is_at_list_end(self, in_brackets: Bool) -> Bool {
  @line.is_at_end() or in_brackets and @line.is_at(")")
}

// An item that's whole is kept even if what follows is wrong, so that it doesn't vanish from the
// screen while the next word is typed.
fn Parser.entry(edit self, edit body: Body, rungs: [WrittenLength], in_brackets: Bool) {
  start = @line.position
  var item = @item(rungs)
  is_between = @line.eat("between")
  if is_between { _ = @line.eat("repeats") }
  @check_no_stray_target(in_brackets)

  words = @line.words_since(start)
  item.set_words(words)
  if is_between and in_brackets { body.between.push(item) } else { body.work.push(item) }

  if is_between and not in_brackets {
    fail Mistake { words, message: "Put this in a repeat: 4 x (800 m hard, 2 min easy between)" }
  }

  if not is_between and not body.between.is_empty() {
    fail Mistake { words, message: "Put this before the recovery that's marked \"between\"." }
  }

  if @is_at_list_end(in_brackets) or @line.is_at(",") { return }
  fail @line.mistake(
    if @line.is_at(")") { "This bracket wasn't opened." } else { "Expected a comma." }
  )
}

// Fails if a target comes anywhere after a whole item, in its part of the line. Otherwise that item
// would be kept, and estimated without its target.
fn Parser.check_no_stray_target(self, in_brackets: Bool) {
  target = @line.rest_of_part(in_brackets).first_where(begins_target) else return

  // Another step may begin here, with the target in its right place.
  if @line.is_at_number() { fail @line.mistake("Expected a comma.") }
  fail Mistake {
    words: target.words,
    message: "Put a target right after an effort, as in 4 x (400 m hard @ 4:00/km)",
  }
}

// `rungs` are those of the nearest ladder around the item, and are empty if there's none.
fn Parser.item(edit self, rungs: [WrittenLength]) -> Item {
  max_depth 200

  start = @line.position
  if @line.eat_number() is some(number) and (@line.eat("x") or @line.eat("×") or @line.eat("*")) {
    count = repeat_count(number)
    body = if @line.is_at("(") { @bracketed(rungs) } else { Body { work: [@item(rungs)] } }
    return :repeat(repeat_of(:times(count), body, @line.words_since(start)))
  }

  @line.position = start
  if not rungs.is_empty() and (@line.is_at_word() or is_at_target(@line)) {
    return @leg(none, rungs, start)
  }

  lengths = read_lengths(edit @line)
  if lengths is [length] { @leg(length, rungs, start) } else { @ladder(lengths, start) }
}

fn Parser.ladder(edit self, rungs: [WrittenLength], start: Size) -> Item {
  body = if @line.is_at("(") {
    @bracketed(rungs)
  } else {
    Body { work: [@leg(none, rungs, @line.position)] }
  }

  words = @line.words_since(start)
  if not takes_rung(body.work) {
    fail Mistake {
      words,
      message: "Leave a length out for the rungs: 400-800 m (hard, 1 min rest)",
    }
  }

  :repeat(repeat_of(:ladder(copy rungs), body, words))
}

// Returns whether any of these items gets its length from the ladder around them.
fn takes_rung(items: [Item]) -> Bool {
  items.any(item => match item {
    :leg(leg) => leg.length is none
    :repeat(repeat) => repeat.rounds is :times(count)
      and (takes_rung(repeat.work) or count > 1 and takes_rung(repeat.between))
  })
}

fn repeat_count(number: Token) -> Amount {
  if whole_value(number.text) is some(count) and Amount.of(count) is some(amount) { return amount }

  fail Mistake { words: number.words, message: "Repeat this from 1 to 999,999,999 whole times." }
}

// Reads the effort and the target of a leg whose words began at `start`.
fn Parser.leg(edit self, length: WrittenLength?, rungs: [WrittenLength], start: Size) -> Item {
  written_effort = @line.eat_word(Effort.from_word)
  if written_effort == :rest and is_at_target(@line) {
    fail @line.mistake("A rest is standing still. Leave out its target, or write walk.")
  }

  target = read_target(edit @line, length?.value)
  effort = written_effort
    else target?.goal.effort()
    else fail @line.mistake("Expected rest, walk, easy, steady, tempo, hard, sprint or a target.")
  words = @line.words_since(start)
  is_distance = if length is some(own) {
    own.value is :meters(_)
  } else {
    rungs.any(rung => rung.value is :meters(_))
  }

  if effort == :rest and is_distance {
    fail Mistake { words, message: "A rest is standing still, so give it a time, or write walk." }
  }

  :leg(Leg { effort, length, target, words })
}

fn repeat_of(take rounds: Rounds, take body: Body, words: Span) -> Repeat {
  if body.work.is_empty() {
    fail Mistake { words, message: "There's no work to repeat." }
  }

  Repeat { rounds, work: body.work, between: body.between, words }
}

// A bracket that's still open is a mistake, but it's read as if it closed at the end of the line.
fn Parser.bracketed(edit self, rungs: [WrittenLength]) -> Body {
  unclosed = @line.mistake("This bracket isn't closed on its line.")
  _ = @line.eat("(")
  body = @list(rungs, in_brackets: true)
  if not @line.eat(")") { @mistakes.push(unclosed) }
  body
}
