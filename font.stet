// The user's pieces, prepared once so that laying out a line only has to look them up.

import ./bitmap { Bitmap, Mask, max_width, spread, traced }
import ./geometry { Rect, nowhere }

pub data Style {
  // The headline is rows 0 and down, so ink above it has a negative y.
  headline_thickness: Thickness = 1,

  // Blank columns between clusters. The headline is carried across them.
  cluster_gap: u8 = 0,

  // The blank pixels that a mark keeps from other marks, and from other clusters' letters. With
  // 0 they may touch, but still can't overlap.
  clearance: Clearance = 1,
}

pub type Thickness = u8 where it >= 1

// A mark of the greatest width, with this much on each side, just fills a row mask.
pub type Clearance = u8 where it <= 4

pub type Advance = u16 where it >= 1

// The headline is drawn for a letter, across its whole advance, so its bitmap needn't have one.
// `open(from, to)` leaves the columns from..to as the bitmap has them, as for भ and ध. `absent` is
// for spaces, digits and punctuation.
pub type Headline = full | open(u16, u16) | absent

// A point where marks attach, measured from its piece's origin. The names are the font's own
// choice.
pub data Anchor { name: Text, x: i16, y: i16 }

// A piece that moves the pen: a letter, a half form, a vowel's stem or a space. Its origin goes on
// the pen, in the top row of the headline.
pub data Letter {
  bitmap: Bitmap,
  advance: Advance,
  headline: Headline = :full,
  anchors: List<Anchor> = [],
}

// A piece that belongs to a letter. By default its origin goes on the anchor named by
// `attaches_to`.
pub data Mark {
  bitmap: Bitmap,
  attaches_to: Text,

  // Narrower forms, from the best to the narrowest. They are tried before any nudge.
  variants: List<Bitmap> = [],

  nudge: Nudge = Nudge {},

  // Whether it keeps the clearance from its own cluster's letters too, as a dot has to.
  is_detached: Bool = false,

  // Later marks on the same letter use these in place of the letter's, and so stack on this one.
  // They're measured from this mark's default place, so moving it never drags a mark that's clear.
  anchors: List<Anchor> = [],
}

// How far a mark may be moved each way. One that has to touch its letter should have no nudges.
pub data Nudge {
  left: NudgeLimit = 0,
  right: NudgeLimit = 0,
  up: NudgeLimit = 0,
  down: NudgeLimit = 0,
}

// Nudges are small, and every position within the limits may have to be tried.
pub type NudgeLimit = u8 where it <= 8

// Names a piece in the font that returned it.
pub type PieceId { internal readonly index: Size }

PieceId is Equal

pub type Font {
  pub readonly style: Style,
  internal readonly pieces: List<Piece> = [],
  internal readonly shapes: List<Shape> = [],

  // Anchors are numbered as their names are first seen, so that a layout compares no text.
  anchor_numbers: Map<Text, Int> = Map(),
}

// A piece's usual shape is at `first_shape`, and a mark's variants follow it. If it's a letter with
// a headline, the next shape is the same with the headline carried back across the cluster gap.
internal data Piece { first_shape: Size, anchors: List<NumberedAnchor>, role: Role }

internal type Role = letter(LetterRole) | mark(MarkRole)
internal data LetterRole { advance: Int, has_headline: Bool }

// The choices are in order of preference, starting with the default. `reach` has all their areas.
// `last_variant` is the choice that has the narrowest shape and no nudge.
internal data MarkRole { anchor: Int, choices: List<Choice>, last_variant: Int, reach: Rect }

// A shape for a mark, and how far it's nudged from the anchor.
internal data Choice { shape: Int, x: Int, y: Int }

internal data NumberedAnchor { number: Int, x: Int, y: Int }

// One way to draw a piece.
internal data Shape {
  ink: Bitmap,

  // For a mark, its ink spread by the clearance. For a letter, its body, which is the ink outside
  // the headline's rows.
  fence: Mask,

  // The bounds of both.
  area: Rect,

  is_detached: Bool = false,
}

pub type FontError = letter_too_wide(Int) | bad_opening | blank_mark | repeated_anchor(Text)

FontError is Shown {
  fn text(self) -> Text {
    match self {
      :letter_too_wide(width) => {
        "with its headline and the gap, the letter is {width} wide, and the limit is {max_width}"
      }
      :bad_opening => "the opening in the headline has to be some of the letter's own columns"
      :blank_mark => "a mark with no ink would never be seen"
      :repeated_anchor(name) => "the piece has two anchors named {name}"
    }
  }
}

pub fn Font.new(style: Style = Style {}) -> Font { Font { style } }

pub fn Font.add_letter(edit self, letter: Letter) -> PieceId fails FontError {
  if letter.headline is :open(from, to) and not from < to <= letter.advance { fail :bad_opening }
  has_headline = letter.headline is not :absent
  inks: List<Bitmap> = if has_headline {
    [with_headline(letter, @style, 0), with_headline(letter, @style, @style.cluster_gap)]
  } else {
    [letter.bitmap]
  }

  role = LetterRole { advance: letter.advance, has_headline }
  @add_piece(inks.map(ink => letter_shape(ink, @style)), letter.anchors, :letter(role))
}

pub fn Font.add_mark(edit self, mark: Mark) -> PieceId fails FontError {
  var shapes: List<Shape> = [mark_shape(mark.bitmap, mark.is_detached, @style)]
  for variant in mark.variants { shapes.push(mark_shape(variant, mark.is_detached, @style)) }

  choices = choices_in_order(@shapes.size, shapes.size, mark.nudge)
  var reach = nowhere
  for choice in choices {
    reach = reach.union(shapes[choice.shape - @shapes.size].area.moved(choice.x, choice.y))
  }

  anchor = @anchor_number(mark.attaches_to)
  role = MarkRole { anchor, choices, last_variant: mark.variants.size, reach }
  @add_piece(shapes, mark.anchors, :mark(role))
}

// A letter has no choices.
internal fn Font.choices(self, piece: Int) -> [Choice] {
  if @pieces[piece].role is :mark(role) { role.choices } else { [] }
}

// A mark doesn't move the pen.
internal fn Font.advance(self, piece: Int) -> Int {
  if @pieces[piece].role is :letter(role) { role.advance } else { 0 }
}

fn Font.add_piece(
  edit self,
  take shapes: List<Shape>,
  anchors: [Anchor],
  take role: Role,
) -> PieceId {
  var numbered = List<NumberedAnchor>()
  for anchor in anchors {
    number = @anchor_number(anchor.name)
    if numbered.any(other => other.number == number) { fail FontError.repeated_anchor(anchor.name) }
    numbered.push(NumberedAnchor { number, x: anchor.x, y: anchor.y })
  }

  @pieces.push(Piece { first_shape: @shapes.size, anchors: numbered, role })
  @shapes.append(shapes)
  PieceId { index: @pieces.size - 1 }
}

fn Font.anchor_number(edit self, name: Str) -> Int {
  next = @anchor_numbers.size
  @anchor_numbers.get_or_insert(name, next)
}

fn letter_shape(ink: Bitmap, style: Style) -> Shape {
  body = traced(ink.bounds, (x, y) => ink.has_ink(x, y) and not 0 <= y < style.headline_thickness)
  Shape { ink, fence: body, area: ink.bounds }
}

// The shortest nudge comes first, and then the earliest variant. Of the rest, a sideways nudge
// comes before one that makes the line taller, then left before right, and up before down.
fn choices_in_order(first_shape: Int, shape_count: Int, nudge: Nudge) -> List<Choice> {
  var choices = List<Choice>()
  for shape in first_shape..first_shape + shape_count {
    for x in -Int(nudge.left)..=Int(nudge.right) {
      for y in -Int(nudge.up)..=Int(nudge.down) { choices.push(Choice { shape, x, y }) }
    }
  }

  choices.sorted_by(c => (c.x.abs() + c.y.abs(), c.shape, c.y.abs(), c.x, c.y))
}

fn mark_shape(ink: Bitmap, is_detached: Bool, style: Style) -> Shape {
  if ink.bounds.is_empty() { fail FontError.blank_mark }

  fence = spread(ink, style.clearance)
  Shape { ink, area: fence.bounds, fence, is_detached }
}

// Returns a letter's ink together with a headline that starts `lead` columns before the pen.
fn with_headline(letter: Letter, style: Style, lead: Int) -> Bitmap {
  bar = Rect { left: -lead, top: 0, right: letter.advance, bottom: style.headline_thickness }
  area = letter.bitmap.bounds.union(bar)
  if area.width() > max_width { fail FontError.letter_too_wide(area.width()) }

  traced(area, (x, y) => {
    is_open = letter.headline is :open(from, to) and from <= x < to
    letter.bitmap.has_ink(x, y) or (bar.has(x, y) and not is_open)
  })
}
