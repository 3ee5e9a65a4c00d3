// The map's colors and lettering. They're set as attributes and not by a style sheet, so that a
// saved map looks the same as it does on the page.
pub const ink: Literal = "#3b2f25"
pub const paper: Literal = "#fbf4de"
pub const sea: Literal = "#9fc6c9"
pub const shallows: Literal = "#c3dedb"
pub const deep_blue: Literal = "#3f7683"
pub const meadow: Literal = "#ece6bd"
pub const leaf: Literal = "#c2c78f"
pub const marsh: Literal = "#9bb083"
pub const reed: Literal = "#43603f"
pub const hill: Literal = "#e6c48b"
pub const summit: Literal = "#dcb070"
pub const umber: Literal = "#8d6232"
pub const red: Literal = "#b5342a"
pub const blue: Literal = "#23508c"
pub const gold: Literal = "#f5b014"
pub const green: Literal = "#2f7046"
pub const plum: Literal = "#6d2466"
pub const skin: Literal = "#f0c9a0"

pub const lettering: Literal =
  "'Iowan Old Style', 'Palatino Linotype', Palatino, Georgia, 'Liberation Serif', serif"
