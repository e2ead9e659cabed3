// A scene runs the real main on a simulated machine with a terminal. These helpers set one up,
// press its keys and read its screen.
import extra/tui
import server/scenarios { HostProcess, becomes_true, start_command, wait }
import /src/main

// Runs the scene on a machine that has the workout in w.txt and the runners in runners.txt. Pass
// none to leave a file out. The workout's name is short so that each notice fits on one line.
pub fn with_files(workout: Str?, runners: Str?, scene: fn()) {
  var files = List<(Str, [u8])>()
  if workout is some(text) { files.push(("w.txt", text.bytes)) }
  if runners is some(text) { files.push(("runners.txt", text.bytes)) }
  scenarios.run(main.main, autostart: false, files: files, scene)
}

pub fn start(arguments: Str) -> HostProcess {
  process = start_command(arguments, has_terminal: true)
  press(process, "", "Effort")
  process
}

// Types the keys, and waits for the screen to show the text.
pub fn press(process: HostProcess, keys: Str, expected: Str) {
  process.type_text(keys)
  expect becomes_true(10s, () => screen(process).contains(expected))
}

// Types the keys, and gives them time to act, for when the screen needn't change.
pub fn tap(process: HostProcess, keys: Str) {
  process.type_text(keys)
  wait(1s)
}

pub fn exit_code(process: HostProcess, keys: Str) -> Int? {
  process.type_text(keys)
  process.wait_for_exit(10s)
}

pub fn screen(process: HostProcess) -> Text {
  var pane = tui.Pane.new(80, 24, 0)
  _ = pane.push(process.terminal_output().bytes)
  pane.frame(0).text()
}

pub fn bottom_line(process: HostProcess) -> Text {
  screen(process).lines().last()?.trim() else panic("a screen has lines")
}
