// Compiles rules for displaying numbers into a spreadsheet's format codes.

pub module

import ./digits
import ./display
import ./range

pub type Range = range.Range
pub type Cut = range.Cut
pub type Digits = digits.Digits
pub type Places = digits.Places
pub type Width = digits.Width
pub type Scale = digits.Scale
pub type Display = display.Display
pub type Sign = display.Sign
pub type Color = display.Color
pub type PaletteIndex = display.PaletteIndex
