// A text that's being edited, and what's known about its file.
import extra/tui

pub data Document {
  editor: tui.Editor,
  // The first row that's on the screen.
  top_row: Size = 0,
  // The text as it was opened, picked up or last saved.
  clean: Text,
  // Whether the file was there then.
  had_file: Bool,
  // Someone else's change, as the last refused save found it. It needn't be UTF-8.
  conflict: List<u8>? = none,
}

// `starter` is the text to begin with if there's no file.
pub fn Document.new(file_text: Text?, starter: Str = "") -> Document {
  clean = file_text else Text(starter)
  Document { editor: tui.Editor.with_text(clean, []), clean, had_file: file_text is not none }
}

pub fn Document.text(self) -> Text {
  claim result == @editor.before_cursor + @editor.after_cursor

  @editor.text()
}

pub fn Document.caret(self) -> Size { @editor.before_cursor.size }

pub fn Document.is_modified(self) -> Bool {
  // Any difference counts, on either side of the caret, since quitting and saving rely on this.
  claim result == (@editor.before_cursor + @editor.after_cursor != @clean)

  @text() != @clean
}

// Returns whether the warning about someone else's change names this file.
pub fn Document.has_warning(self) -> Bool { @conflict is not none and @is_modified() }
