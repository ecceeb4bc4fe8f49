// A line code that keeps ones and zeros in balance, for a link that can't carry a steady level.

pub module

import ./code
import ./encoder

pub type Control = code.Control
pub type Encoder = encoder.Encoder
