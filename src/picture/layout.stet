// Where things are on the page, which has a column for each panel.
import ./view { panel_width }

// In pixels.
pub const edge = 24.0
pub const second_column = 2.0 * edge + panel_width
pub const page_width = second_column + panel_width + edge
pub const panels_top = 160.0
