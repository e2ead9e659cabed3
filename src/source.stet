// Places in the text that's being edited.

// A range of bytes.
pub data Span { start: Size, end: Size }
