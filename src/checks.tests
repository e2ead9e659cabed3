// The checks that the tests of several modules make.
import ./runners { Roster }
import ./shorthand
import ./source { Mistake }

// Returns the text with one space in place of each run of spaces and line breaks.
pub fn squeezed(text: Str) -> Text { text.words().list().join(" ") }

// Returns whether the text has these words, however they're spaced. A missing text has none.
pub fn has_words(text: Str?, words: Str) -> Bool {
  text is some(found) and squeezed(found).contains(words)
}

pub fn expect_workout_mistake(text: Str, words: Str, message: Str) {
  expect_only_mistake(shorthand.parse(text).mistakes, text, words, message)
}

pub fn expect_roster_mistake(text: Str, words: Str, message: Str) {
  expect_only_mistake(Roster.parse(text).mistakes, text, words, message)
}

// There has to be just one mistake, at these words, with this in its message.
fn expect_only_mistake(mistakes: [Mistake], text: Str, words: Str, message: Str) {
  expect mistakes.size == 1
  expect text[mistakes[0].words.start..mistakes[0].words.end] == words
  expect mistakes[0].message.contains(message)
}
