// Assembles letter clusters from bitmap pieces, for scripts that hang letters from a headline and
// add marks above and below them.

pub module

import ./attach
import ./bitmap
import ./collide
import ./draw
import ./field
import ./font
import ./geometry
import ./label
import ./line
import ./placement
import ./screen

pub type Mask = bitmap.Mask

pub type Point = geometry.Point
pub type Rect = geometry.Rect

pub type Bitmap = bitmap.Bitmap
pub type BitmapError = bitmap.BitmapError

pub type Font = font.Font
pub type FontError = font.FontError
pub type Style = font.Style
pub type Thickness = font.Thickness
pub type Clearance = font.Clearance
pub type Advance = font.Advance
pub type Letter = font.Letter
pub type Headline = font.Headline
pub type Anchor = font.Anchor
pub type Mark = font.Mark
pub type Nudge = font.Nudge
pub type NudgeLimit = font.NudgeLimit
pub type PieceId = font.PieceId

pub type Part = attach.Part
pub type Line = line.Line
pub type Capacity = line.Capacity
pub type Placement = placement.Placement
pub type Collision = collide.Collision
pub type LayoutError = attach.LayoutError

pub type Label = label.Label
pub type Row = label.Row
pub type Field = field.Field
pub type Length = field.Length
pub type Alignment = field.Alignment
pub type FieldError = field.FieldError
pub type Highlight = label.Highlight
pub type HighlightError = label.HighlightError

pub type Screen = screen.Screen
pub type Ink = screen.Ink
pub type DrawError = draw.DrawError
