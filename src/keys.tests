// What a terminal sends for each key that the tests press.
pub const ctrl_c = "\x03"
pub const ctrl_d = "\x04"
pub const ctrl_e = "\x05"
pub const ctrl_o = "\x0f"
pub const ctrl_q = "\x11"
pub const ctrl_r = "\x12"
pub const ctrl_s = "\x13"
pub const ctrl_u = "\x15"  // deletes back to the start of the line
pub const ctrl_w = "\x17"  // deletes the word before the caret
pub const ctrl_y = "\x19"
pub const ctrl_z = "\x1a"

pub const backspace = "\x7f"
pub const enter = "\r"
pub const escape = "\x1b"
pub const f1 = "\x1bOP"
pub const tab = "\t"
pub const shift_tab = "\x1b[Z"

pub const up = "\x1b[A"
pub const down = "\x1b[B"
pub const left = "\x1b[D"
pub const home = "\x1b[H"
pub const page_down = "\x1b[6~"

pub fn paste(text: Str) -> Text { "\x1b[200~{text}\x1b[201~" }
