// Compiles rules for displaying numbers into a spreadsheet's format codes.

pub module

import ./digits
import ./range

pub type Range = range.Range
pub type Cut = range.Cut
pub type Digits = digits.Digits
pub type Places = digits.Places
pub type Width = digits.Width
pub type Scale = digits.Scale
