// A text that's being edited, and what's known about its file.
import extra/tui

pub data Document {
  editor: tui.Editor,
  // The first row that's on the screen.
  top_row: Size = 0,
  // The text as it was opened or last saved.
  clean: Text,
  // What the file held when it was last looked at, or none if it wasn't there. Someone else may
  // have left bytes there that aren't UTF-8.
  on_disk: List<u8>?,
  // Whether that's someone else's change, which a refused save has found.
  has_conflict: Bool = false,
}

// `starter` is the text to begin with if there's no file.
pub fn Document.new(file_text: Text?, starter: Str = "") -> Document {
  clean = file_text else Text(starter)
  on_disk = file_text.map(text => copy text.bytes)
  Document { editor: tui.Editor.with_text(clean, []), clean, on_disk }
}

pub fn Document.text(self) -> Text {
  claim result == @editor.before_cursor + @editor.after_cursor

  @editor.text()
}

pub fn Document.caret(self) -> Size { @editor.before_cursor.size }

pub fn Document.is_modified(self) -> Bool {
  // Any difference counts, on either side of the caret, since quitting and saving rely on this.
  claim result == (@editor.before_cursor + @editor.after_cursor != @clean)

  @text() != @clean
}

pub fn Document.would_overwrite(self) -> Bool { @has_conflict and @is_modified() }
