// Compiles rules for displaying numbers into a spreadsheet's format codes.

pub module

import ./range

pub type Cut = range.Cut

pub type Range = range.Range
