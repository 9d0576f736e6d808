// What a terminal sends for each key. Enter is "\r" and Tab is "\t".
pub const escape = "\x1b"
pub const backspace = "\x7f"
pub const up = "\x1b[A"
pub const down = "\x1b[B"
pub const right = "\x1b[C"
pub const left = "\x1b[D"
pub const home = "\x1b[H"
pub const end = "\x1b[F"
pub const page_down = "\x1b[6~"
pub const ctrl_c = "\x03"
pub const ctrl_q = "\x11"
pub const ctrl_u = "\x15"

// After a verdict, this brings the next tree.
pub const next_tree = "n"
