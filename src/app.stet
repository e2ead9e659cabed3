// The editor's state. This module knows nothing about the screen or about files.
import extra/tui

pub data App { workout: tui.Editor }

pub fn App.new(workout: Str) -> App { App { workout: tui.Editor.with_text(workout, []) } }
