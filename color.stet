// The colors that a format code can name.

import ./literal { has_no_quoting }

// A position in the workbook's palette of 56 colors.
pub type PaletteIndex = Int where 1 <= it <= 56

pub type Color =
  | black
  | blue
  | cyan
  | green
  | magenta
  | red
  | white
  | yellow
  | palette(PaletteIndex)

internal fn Color.code(self) -> Text {
  claim has_no_quoting(result)

  match self {
    :black => "[Black]"
    :blue => "[Blue]"
    :cyan => "[Cyan]"
    :green => "[Green]"
    :magenta => "[Magenta]"
    :red => "[Red]"
    :white => "[White]"
    :yellow => "[Yellow]"
    :palette(index) => "[Color{index}]"
  }
}
