// The user's pieces, prepared once so that laying out a line only has to look them up.

import ./bitmap { Bitmap, max_width, traced }
import ./geometry { Rect }

pub data Style {
  // The headline is rows 0 and down, so ink above it has a negative y.
  headline_thickness: Thickness = 1,

  // Blank columns between clusters. The headline is carried across them.
  cluster_gap: u8 = 0,
}

pub type Thickness = u8 where it >= 1
pub type Advance = u16 where it >= 1

// The headline is drawn for a letter, across its whole advance, so its bitmap needn't have one.
// `open(from, to)` leaves the columns from..to as the bitmap has them, as for भ and ध. `absent` is
// for spaces, digits and punctuation.
pub type Headline = full | open(u16, u16) | absent

// A piece that moves the pen: a letter, a half form, a vowel's stem or a space. Its origin goes on
// the pen, in the top row of the headline.
pub data Letter { bitmap: Bitmap, advance: Advance, headline: Headline = :full }

// Names a piece in the font that returned it.
pub type PieceId { internal readonly index: Size }

PieceId is Equal

pub type Font {
  pub readonly style: Style,
  internal readonly pieces: List<Piece> = [],
  internal readonly shapes: List<Shape> = [],
}

// A letter's shape is at `first_shape`. If it has a headline, the next shape is the same with the
// headline carried back across the cluster gap.
internal data Piece { first_shape: Size, advance: Int, has_headline: Bool }

// One way to draw a piece.
internal data Shape { ink: Bitmap }

pub type FontError = letter_too_wide(Int) | bad_opening

FontError is Shown {
  fn text(self) -> Text {
    match self {
      :letter_too_wide(width) => {
        "with its headline and the gap, the letter is {width} wide, and the limit is {max_width}"
      }
      :bad_opening => "the opening in the headline has to be some of the letter's own columns"
    }
  }
}

pub fn Font.new(style: Style = Style {}) -> Font { Font { style } }

// A letter that's refused leaves the font as it was.
pub fn Font.add_letter(edit self, letter: Letter) -> PieceId fails FontError {
  if letter.headline is :open(from, to) and not from < to <= letter.advance { fail :bad_opening }
  has_headline = letter.headline is not :absent
  inks: List<Bitmap> = if has_headline {
    [with_headline(letter, @style, 0), with_headline(letter, @style, @style.cluster_gap)]
  } else {
    [letter.bitmap]
  }

  @pieces.push(Piece { first_shape: @shapes.size, advance: letter.advance, has_headline })
  for ink in take inks { @shapes.push(Shape { ink }) }
  PieceId { index: @pieces.size - 1 }
}

// Returns a letter's ink together with a headline that starts `lead` columns before the pen.
fn with_headline(letter: Letter, style: Style, lead: Int) -> Bitmap {
  bar = Rect { left: -lead, top: 0, right: letter.advance, bottom: style.headline_thickness }
  area = letter.bitmap.bounds.union(bar)
  if area.width() > max_width { fail FontError.letter_too_wide(area.width()) }

  traced(area, (x, y) => {
    is_open = letter.headline is :open(from, to) and from <= x < to
    letter.bitmap.has_ink(x, y) or (bar.has(x, y) and not is_open)
  })
}
