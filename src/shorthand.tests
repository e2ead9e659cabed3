import ./measure { clock_text }
import ./workout { unfold }

// Returns the steps that the text unfolds into, in shorthand of the plainest kind.
fn outline(text: Str) -> Text {
  unfold(parse(text).items)
    .map(step => match step.length.value {
      :meters(meters) => "{meters}m {step.effort.name}"
      :seconds(seconds) => "{clock_text(seconds)} {step.effort.name}"
    })
    .join(", ")
}

fn expect_steps(text: Str, steps: Str) {
  expect parse(text).mistakes.is_empty()
  expect outline(text) == steps
}

// The text has to have just this one mistake.
fn expect_mistake(text: Str, words: Str, message: Str) {
  mistakes = parse(text).mistakes
  expect mistakes.size == 1
  expect text[mistakes[0].words.start..mistakes[0].words.end] == words
  expect mistakes[0].message.contains(message)
}

test "the line in SPEC.md" {
  expect_steps(
    "4 x (800 m hard, 2 min easy)",
    List.filled(4, Text("800m hard, 2:00 easy")).join(", "),
  )
}

test "steps are separated by commas or lines, and comments are skipped" {
  expect_steps(
    "# Tuesday\n10 min jog, 1 km tempo,\r\n\n1:30 rest # drink",
    "10:00 easy, 1000m tempo, 1:30 rest",
  )
  expect_steps("", "")
}

test "spaces and capitals don't matter" {
  expect_steps(
    each("2x400M Hard", "2 × 400 m hard", "\u{feff}2*(400m hard)"),
    "400m hard, 400m hard",
  )
}

test "a recovery that's marked between belongs to the brackets that it's in" {
  expect_steps("2 x (800 m hard, 2 min easy between repeats)", "800m hard, 2:00 easy, 800m hard")
  expect_steps(
    "2 x (2 x 10 s sprint, 50 m walk between, 1 min rest between)",
    "0:10 sprint, 0:10 sprint, 50m walk, 1:00 rest, 0:10 sprint, 0:10 sprint",
  )
  expect_steps(
    "2 x (2 x (200 m hard, 30 s rest between), 3 min easy between)",
    "200m hard, 0:30 rest, 200m hard, 3:00 easy, 200m hard, 0:30 rest, 200m hard",
  )
}

test "a mistake points at its words" {
  expect_mistake("1 km easy\n800 m hrad", "hrad", "Expected rest")
  expect_mistake("800 hard", "800", "needs a unit")
  expect_mistake("warm up", "warm", "Expected a length")
  expect_mistake("1 km easy,, 1 km hard", ",", "Expected a length")
  expect_mistake("800 m hard 2 min easy", "2", "Expected a comma")
  expect_mistake("800 m hard)", ")", "wasn't opened")
  expect_mistake("2 x (800 m hard\n1 km easy", "(", "isn't closed")
  expect_mistake("2 x (800 m hrad)", "hrad", "Expected rest")
  expect_mistake("200 m rest", "200 m rest", "standing still")
  expect_mistake("0 x 1 km hard", "0", "from 1 to")
  expect_mistake("1.5 x 1 km hard", "1.5", "whole times")
}

test "a recovery between repeats needs a repeat, and has to follow some work" {
  expect_mistake("4 x 800 m hard, 2 min easy between", "2 min easy between", "Put this in a repeat")
  expect_mistake("2 x (1 min easy between, 1 km hard)", "1 km hard", "Put this before")
  expect_mistake("2 x (1 min easy between)", "2 x (1 min easy between)", "no work")
  expect_mistake("2 x ()", "2 x ()", "no work")
}

test "what's whole is still read while the rest is typed" {
  expect outline("2 x (800 m hard, 2 mi") == "800m hard, 800m hard"
  expect outline("1 x (800 m hard, 2 min easy betw") == "800m hard, 2:00 easy"
  expect outline("1 km easy, 2 y (1 s hard, 2 s hard), 2 km easy") == "1000m easy, 2000m easy"
  expect outline("2 x (1 km hard\n1 km easy") == "1000m hard, 1000m hard, 1000m easy"
}

test "very deep nesting is a mistake, and doesn't overflow the stack" {
  expect_steps("{"1 x (".repeat(50)}1 s hard{")".repeat(50)}", "0:01 hard")
  expect parse("1 x (".repeat(100_000)).mistakes.any(found => found.message.contains("too deeply"))
}
