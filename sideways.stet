// Turns, flips and splits pages of packed dots, at one, two or four bits per dot.

pub module

import ./orientation

pub type Orientation = orientation.Orientation
