// The worksheet's colors. Paths are numbered too, so a copy in black and white loses nothing.
import ./drawing { Color }

pub const ink = "#1f2937"
pub const muted = "#6b7280"
pub const faint = "#b6bcc6"
pub const paper = "#ffffff"
pub const panel = "#f7f8fa"
pub const highlight = "#fff3bf"
pub const border = "#dfe3e8"

const path_colors: List<Color> = [
  "#1d5fd1", "#c8440c", "#13804a", "#9333b8", "#9a6a00", "#087f94", "#c81e6b", "#5a7410",
]

// Paths are counted from 0 here, and from 1 on the worksheet.
pub fn of_path(path: Int) -> Color { path_colors[path % path_colors.size] }
