// The styles that the sidebar, the list and the bottom line share.
import extra/tui

pub const bold = tui.Style { bold: true }
pub const dim = tui.Style { dim: true }
pub const standing_out = tui.Style { bold: true, reverse: true }
