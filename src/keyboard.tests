// What a terminal sends for the keys that aren't letters, and for the mouse.
pub const up = "\x1b[A"
pub const down = "\x1b[B"
pub const right = "\x1b[C"
pub const left = "\x1b[D"
pub const home = "\x1b[H"
pub const end = "\x1b[F"
pub const page_down = "\x1b[6~"
pub const delete = "\x1b[3~"
pub const backspace = "\x7f"
pub const escape = "\x1b"
pub const ctrl_c = "\x03"
pub const ctrl_z = "\x1a"

// These are over the table.
pub const click_first_row = "\x1b[<0;2;3M\x1b[<0;2;3m"
pub const click_second_row = "\x1b[<0;2;4M\x1b[<0;2;4m"
pub const wheel_down = "\x1b[<65;2;4M"
