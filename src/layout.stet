// The size of every page, and the line of keys at its foot.
import extra/tui { Frame, Style }
import ./paint

pub const columns = 80
pub const rows = 24
pub const keys_row = rows - 1

pub fn draw_keys(edit frame: Frame, keys: Str, style: Style = paint.faint) {
  frame.put(0, keys_row, keys, style)
}
