// The text that's being edited: places in it, mistakes in it, and its words.
import scan
import ./numbers { flaw, is_clock, skip_number }

// A range of bytes.
pub data Span { start: Size, end: Size }

pub data Mistake { words: Span, message: Text }

pub type Kind = number | word | symbol

// The text is in lower case.
pub data Token { kind: Kind, text: Text, words: Span }

// A line that begins at `offset` in the whole text, its tokens, and how many have been read.
pub type Line { text: Text, offset: Size, tokens: List<Token>, pub position: Size = 0 }
  where tokens.size > 0

// Returns whether a caret at this offset is in the span, or at either of its ends.
pub fn Span.touches(self, caret: Size) -> Bool { @start <= caret <= @end }

pub fn Span.contains(self, other: Span) -> Bool { @start <= other.start and other.end <= @end }

// Calls `handle` with each line of the text, without its comment, and with the line's offset.
pub fn each_line(text: Str, handle: fn(Str, Size)) {
  var input = scan.new(text)
  loop {
    start = input.offset()
    line = input.eat_chars_while(char => not is_line_break(char))
    handle(line.cut('#').0, start)
    if not input.eat("\r\n") and input.next() is none { return }
  }
}

// The editor starts a new row at each of these, and a word processor uses some of the rare ones.
fn is_line_break(char: Char) -> Bool {
  char is '\n' | '\r' | '\u{b}' | '\u{c}' | '\u{85}' | '\u{2028}' | '\u{2029}'
}

// Returns which line of the text the span begins on, counting from 1.
pub fn Span.line_number(self, text: Str) -> Int {
  var number = 0
  each_line(text, (_, offset) => if offset <= @start { number += 1 })
  number
}

// Splits a line that begins at `offset` in the whole text. Returns none if it's blank.
pub fn Line.of(text: Str, offset: Size) -> Line? {
  var input = scan.new(text), tokens = List<Token>()
  loop {
    _ = input.eat_chars_while(char => char.is_space() or char == '\u{a0}' or char == '\u{feff}')
    start = input.offset()
    kind = eat_token(edit input) else break
    words = Span { start: offset + start, end: offset + input.offset() }
    tokens.push(Token { kind, text: input.text_since(start).lower_ascii(), words })
  }

  if tokens.is_empty() { none } else { Line { text, offset, tokens } }
}

fn eat_token(edit input: scan.Scanner) -> Kind? {
  if skip_number(edit input) { return :number }
  if not input.eat_chars_while(char => char.lower_ascii() is 'a'..='z').is_empty() { return :word }
  _ = try input.next()
  :symbol
}

// Returns whether this is a number such as 4:00.
pub fn Token.is_clock(self) -> Bool { @kind == :number and is_clock(@text) }

pub fn Line.is_at_end(self) -> Bool { @position >= @tokens.size }

pub fn Line.peek(self) -> read Token? { @tokens.get(@position) }

pub fn Line.unread(self) -> [Token] { @tokens[@position..] }

pub fn Line.is_at(self, text: Str) -> Bool { @peek()?.text == text }

pub fn Line.is_at_word(self) -> Bool { @peek()?.kind == :word }

pub fn Line.is_at_number(self) -> Bool { @peek()?.kind == :number }

pub fn Line.is_at_clock(self) -> Bool { @peek() is some(token) and token.is_clock() }

// Reads the next token if it has this text, and returns whether it did.
pub fn Line.eat(edit self, text: Str) -> Bool {
  if not @is_at(text) { return false }
  @position += 1
  true
}

// Every number is read through here, so a misplaced comma is the mistake wherever it stands.
pub fn Line.eat_number(edit self) -> Token? {
  if not @is_at_number() { return none }
  token = copy try @peek()
  if flaw(token.text) is some(found) { fail @mistake(found.message) }
  @position += 1
  token
}

// Reads the next token if `meaning` knows it, and returns what it means.
pub fn Line.eat_word<T: Plain>(edit self, meaning: fn(Str) -> T?) -> T? {
  found = try meaning((try @peek()).text)
  @position += 1
  found
}

// Returns the words from the token at `start` to the last one that was read.
pub fn Line.words_since(self, start: Size) -> Span {
  require start < @position <= @tokens.size

  Span { start: @tokens[start].words.start, end: @tokens[@position - 1].words.end }
}

// Returns these words with their own capitals and spaces.
pub fn Line.typed(self, words: Span) -> Text { @text[words.start - @offset..words.end - @offset] }

// Returns a mistake at the next token, or at the last if the line has ended too soon.
pub fn Line.mistake(self, message: Str) -> Mistake {
  Mistake { words: @tokens[min(@position, @tokens.size - 1)].words, message }
}

// Returns the words from the next token to the end of the line.
pub fn Line.unread_words(self) -> Span {
  require not @is_at_end()

  Span { start: @tokens[@position].words.start, end: @tokens[@tokens.size - 1].words.end }
}

// Returns the tokens as far as the next comma of this list, or its end.
pub fn Line.rest_of_part(self, in_brackets: Bool) -> [Token] {
  rest = @unread()
  var depth = 0
  for index, token in rest {
    ends_part = token.text == "," or in_brackets and token.text == ")"
    if depth == 0 and ends_part { return rest[..index] }
    if token.text == "(" { depth += 1 }
    if token.text == ")" and depth > 0 { depth -= 1 }
  }

  rest
}

// Skips the rest of this part of the line, so that reading can resume after a mistake.
pub fn Line.skip_to_comma(edit self, in_brackets: Bool) {
  @position += @rest_of_part(in_brackets).size
}

test "a line is split into numbers, words and symbols" {
  line = Line.of("4x(1.5KM, 1:30 é 1,200,2. 1:30,200", 10) else panic("it isn't blank")
  expect line.tokens.map(token => token.text).join(" ")
    == "4 x ( 1.5 km , 1:30 é 1,200,2 . 1:30 , 200"
  expect line.tokens[3] == Token { kind: :number, text: "1.5", words: Span { start: 13, end: 16 } }
  expect Line.of(" \t\r", 0) is none
}
