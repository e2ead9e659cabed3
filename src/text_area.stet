// A text input of many lines. The library's own keeps the caret on its last row once the text is
// longer than the screen, which would hide the rest of the workout.
import extra/term_ui as ui
import extra/tui { Event, Frame, StyledRange }
import ./document { Document }
import ./styles

pub fn show(name: Str, edit document: Document, placeholder: Str, ranges: [StyledRange]) {
  ui.control(name, width: :fill, height: :fill, has_focus => ui.with_size((columns, height) => {
    ui.on_event(event => handle(edit document.editor, event, columns))

    // This is the same in every pass, so it needn't be in a handler.
    (rows, (caret_column, caret_row)) = document.editor.rows(columns)
    last_top = min(caret_row, max(rows.size - height, 0))
    top = min(max(document.top_row, caret_row + 1 - height), last_top)
    document.top_row = top

    ui.canvas((edit frame) => {
      if document.text().is_empty() { frame.put(0, 0, placeholder, styles.muted) }
      draw_rows(edit frame, rows, top, ranges)
      if has_focus { frame.cursor = (caret_column, caret_row - top) }
    })
  }))
}

fn handle(edit editor: tui.Editor, event: Event, columns: Size) -> Bool {
  match event {
    :key(:enter, :plain) => editor.handle_event(:key(:char('j'), :ctrl))
    :key(:up, :plain) => editor.move_by_row(is_down: false, columns: columns)
    :key(:down, :plain) => editor.move_by_row(is_down: true, columns: columns)
    else => editor.handle_event(event)
  }
}

// Only the rows that can be seen are styled, since a long text can have thousands of ranges.
fn draw_rows(edit frame: Frame, rows: [List<tui.Run>], top: Size, ranges: [StyledRange]) {
  var offset = rows[..top].sum(row => row.sum(run => run.text.size))
  for index, row in rows[top..].first_items(frame.rows) {
    text = row.map(run => run.text).join("")
    frame.put_row(0, index, tui.styled_runs(text, ranges, offset))
    offset += text.size
  }
}
