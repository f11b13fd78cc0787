// Assembles letter clusters from bitmap pieces, for scripts that hang letters from a headline and
// add marks above and below them.

pub module

import ./bitmap
import ./geometry

pub type Point = geometry.Point
pub type Rect = geometry.Rect

pub type Bitmap = bitmap.Bitmap
pub type BitmapError = bitmap.BitmapError
