// The user's pieces, prepared once so that laying out a line only has to look them up.

must only panic explicitly

import ./bitmap { Bitmap, Mask, farthest, is_spread, max_width, spread, traced }
import ./geometry { Rect, nowhere }

pub data Style {
  // The headline is rows 0 and down, so ink above it has a negative y.
  headline_thickness: Thickness = 1,

  // Blank columns between clusters. The headline is carried across them.
  cluster_gap: u8 = 0,

  // The blank pixels that a mark keeps from other marks, and from other clusters' letters. With
  // 0 they may touch, but still can't overlap.
  clearance: Clearance = 1,
}

pub type Thickness = u8 where it >= 1

// A mark of the greatest width, with this much on each side, just fills a row mask.
pub type Clearance = u8 where it <= 4

pub type Advance = u16 where it >= 1

// The headline is drawn for a letter, across its whole advance, so its bitmap needn't have one.
// `open(from, to)` leaves the columns from..to as the bitmap has them, as for भ and ध. `absent` is
// for spaces, digits and punctuation.
pub type Headline = full | open(u16, u16) | absent

// A point where marks attach, measured from its piece's origin. The names are the font's own
// choice.
pub data Anchor { name: Text, x: i16, y: i16 }

// A piece that moves the pen: a letter, a half form, a vowel's stem or a space. Its origin goes on
// the pen, in the top row of the headline.
pub data Letter {
  bitmap: Bitmap,
  advance: Advance,
  headline: Headline = :full,
  anchors: List<Anchor> = [],
}

// A piece that belongs to a letter. By default its origin goes on the anchor named by
// `attaches_to`.
pub data Mark {
  bitmap: Bitmap,
  attaches_to: Text,

  // Narrower forms, from the best to the narrowest. They are tried before any nudge.
  variants: List<Bitmap> = [],

  nudge: Nudge = Nudge {},

  // Whether it keeps the clearance from its own cluster's letters too, as a dot has to.
  is_detached: Bool = false,

  // Later marks on the same letter use these in place of the letter's, and so stack on this one.
  // They're measured from this mark's default place, so moving it never drags a mark that's clear.
  anchors: List<Anchor> = [],
}

// How far a mark may be moved each way. One that has to touch its letter should have no nudges.
pub data Nudge {
  left: NudgeLimit = 0,
  right: NudgeLimit = 0,
  up: NudgeLimit = 0,
  down: NudgeLimit = 0,
}

// Nudges are small, and every position within the limits may have to be tried.
pub type NudgeLimit = u8 where it <= 8

// Names a piece in the font that returned it.
pub type PieceId { internal readonly index: Size }

PieceId is Equal

pub type Font {
  pub readonly style: Style,
  internal readonly pieces: List<Piece> = [],
  internal readonly shapes: List<Shape> = [],

  // Anchors are numbered as their names are first seen, so that a layout compares no text.
  anchor_numbers: Map<Text, Int> = Map(),
}
  claim every piece in @pieces { is_sound(piece.first_shape, piece.role, @shapes, @style) }

// A piece's usual shape is at `first_shape`, and a mark's variants follow it. If it's a letter with
// a headline, the next shape is the same with the headline carried back across the cluster gap.
internal data Piece { first_shape: Size, anchors: List<NumberedAnchor>, role: Role }

internal type Role = letter(LetterRole) | mark(MarkRole)
internal data LetterRole { advance: Advance, headline: Headline }

internal fn LetterRole.has_headline(self) -> Bool { @headline is not :absent }

// Whether the letter's ink in a column of the headline's rows is headline. That may overhang.
fn LetterRole.has_headline_at(self, x: Int) -> Bool {
  @has_headline() and not (@headline is :open(from, to) and from <= x < to)
}

// The choices are in order of preference, starting with the default. `reach` has all their areas.
// `last_variant` is the choice that has the narrowest shape and no nudge.
internal data MarkRole { anchor: Int, choices: List<Choice>, last_variant: Int, reach: Rect }

// A shape for a mark, and how far it's nudged from the anchor.
internal data Choice { shape: Int, x: Shift, y: Shift }

internal type Shift = Int where -8 <= it <= 8

internal data NumberedAnchor { number: Int, x: i16, y: i16 }

// One way to draw a piece.
internal data Shape {
  ink: Bitmap,

  // For a mark, its ink spread by the clearance. For a letter, its body, which is the ink that
  // isn't headline.
  fence: Mask,

  // The opening in a letter's headline, filled in. A mark collides if it shares a pixel with this,
  // or has ink in all of its columns in the row just above it or just below it. Between a label's
  // rows, it counts as ink.
  opening: Bitmap = Bitmap.blank(),

  // The bounds of all three, and of the rows just above and below the opening.
  area: Rect,

  headline: Headline = :absent,
  is_detached: Bool = false,
}

pub type FontError = letter_too_wide(Int) | bad_opening | blank_mark | repeated_anchor(Text)

FontError is Shown {
  fn text(self) -> Text {
    match self {
      :letter_too_wide(width) => {
        "with its headline and the gap, the letter is {width} wide, and the limit is {max_width}"
      }
      :bad_opening => "the opening in the headline has to be some of the letter's own columns"
      :blank_mark => "a mark with no ink would never be seen"
      :repeated_anchor(name) => "the piece has two anchors named {name}"
    }
  }
}

pub fn Font.new(style: Style = Style {}) -> Font {
  claim result.style == style and result.pieces.is_empty()

  Font { style }
}

pub fn Font.add_letter(edit self, letter: Letter) -> PieceId fails FontError {
  claim never panics
  claim terminates
  claim @extends(old self)
  claim if succeeds { @has_letter(result, letter) }

  if letter.headline is :open(from, to) and not from < to <= letter.advance { fail :bad_opening }
  role = LetterRole { advance: letter.advance, headline: letter.headline }
  shapes: List<Shape> = if role.has_headline() {
    [
      letter_shape(with_headline(letter.bitmap, role, @style, 0), role, @style),
      letter_shape(with_headline(letter.bitmap, role, @style, @style.cluster_gap), role, @style),
    ]
  } else {
    [letter_shape(letter.bitmap, role, @style)]
  }

  @add_piece(shapes, letter.anchors, :letter(role))
}

pub fn Font.add_mark(edit self, mark: Mark) -> PieceId fails FontError {
  claim never panics
  claim terminates
  claim @extends(old self)
  claim if succeeds { @has_mark(result, mark) }

  shapes = mark_shapes(mark, @style)
  choices = choices_in_order(@shapes.size, shapes.size, mark.nudge)
  reach = reach_of_choices(choices, @shapes.size, shapes)
  anchor = @anchor_number(mark.attaches_to)
  role = MarkRole { anchor, choices, last_variant: mark.variants.size, reach }
  @add_piece(shapes, mark.anchors, :mark(role))
}

// A letter has no choices.
internal fn Font.choices(self, piece: Int) -> [Choice] {
  proved require 0 <= piece < @pieces.size

  if @pieces[piece].role is :mark(role) { role.choices } else { [] }
}

// A mark doesn't move the pen.
internal fn Font.advance(self, piece: Int) -> Int {
  proved require 0 <= piece < @pieces.size

  if @pieces[piece].role is :letter(role) { role.advance } else { 0 }
}

fn Font.add_piece(
  edit self,
  take shapes: List<Shape>,
  anchors: [Anchor],
  take role: Role,
) -> PieceId {
  proved require is_sound(@shapes.size, role, @shapes + shapes, @style)
  claim @extends(old self)
  claim if succeeds {
    result.index == old @pieces.size
      and @pieces.size == result.index + 1
      and @pieces[result.index].first_shape == old @shapes.size
      and @pieces[result.index].role == role
      and @shapes == old @shapes + shapes
  }

  var numbered = List<NumberedAnchor>()
  for anchor in anchors {
    number = @anchor_number(anchor.name)
    if numbered.any(other => other.number == number) { fail FontError.repeated_anchor(anchor.name) }
    numbered.push(NumberedAnchor { number, x: anchor.x, y: anchor.y })
  }

  @pieces.push(Piece { first_shape: @shapes.size, anchors: numbered, role })
  @shapes.append(shapes)
  PieceId { index: @pieces.size - 1 }
}

fn Font.anchor_number(edit self, name: Str) -> Int {
  next = @anchor_numbers.size
  @anchor_numbers.get_or_insert(name, next)
}

fn letter_shape(ink: Bitmap, role: LetterRole, style: Style) -> Shape {
  proved require if role.headline is :open(from, to) { from < to <= max_width }
  claim result.ink == ink and result.headline == role.headline and is_letter_shape(result, style)

  body = traced(ink.bounds, (x, y) => {
    ink.has_ink(x, y) and not (0 <= y < style.headline_thickness and role.has_headline_at(x))
  })

  opening = opening_of(role.headline, style)
  area = ink.bounds.union(around_opening(role.headline, style))
  Shape { ink, fence: body, opening, area, headline: role.headline }
}

fn opening_of(headline: Headline, style: Style) -> Bitmap {
  proved require if headline is :open(from, to) { from < to <= max_width }
  claim is_opening(result, headline, style)

  :open(from, to) = headline else return Bitmap.blank()
  traced(Rect { left: from, top: 0, right: to, bottom: style.headline_thickness }, (_, _) => true)
}

// Returns an opening with one more row above it and below it, where a mark could lie across it.
fn around_opening(headline: Headline, style: Style) -> Rect {
  :open(from, to) = headline else return nowhere
  Rect { left: from, top: -1, right: to, bottom: Int(style.headline_thickness) + 1 }
}

// The shortest nudge comes first, and then the earliest variant. Of the rest, a sideways nudge
// comes before one that makes the line taller, then left before right, and up before down.
fn choices_in_order(first_shape: Size, shape_count: Size, nudge: Nudge) -> List<Choice> {
  require shape_count > 0
  claim result.size >= shape_count and result[0] == Choice { shape: first_shape, x: 0, y: 0 }
  claim every choice in result { is_offered(choice, first_shape, shape_count, nudge) }
  claim has_all(result, first_shape, first_shape + shape_count, nudge)

  var choices = List<Choice>()
  for shape in first_shape..first_shape + shape_count {
    invariant choices.size >= shape - first_shape and has_all(choices, first_shape, shape, nudge)

    add_nudges(edit choices, shape, nudge)
  }

  sorted = choices.sorted_by(c => (c.x.abs() + c.y.abs(), c.shape, c.y.abs(), c.x, c.y))
  prove has_choice(sorted, first_shape, 0, 0)
  sorted
}

fn add_nudges(edit choices: List<Choice>, shape: Int, nudge: Nudge) {
  claim (old choices).is_prefix_of(choices) and choices.size > old choices.size
  claim every choice in choices[old choices.size..] { is_offered(choice, shape, 1, nudge) }
  claim has_all(choices, shape, shape + 1, nudge)

  for x in -Int(nudge.left)..Int(nudge.right) + 1 {
    for y in -Int(nudge.up)..Int(nudge.down) + 1 { choices.push(Choice { shape, x, y }) }
  }
}

// Returns a rectangle around everywhere that a mark's choices can put it, measured from its anchor.
fn reach_of_choices(choices: [Choice], first_shape: Size, shapes: [Shape]) -> Rect {
  proved require every choice in choices { first_shape <= choice.shape < first_shape + shapes.size }

  proved require every shape in shapes {
    not shape.area.is_empty() and shape.area.is_within(farthest + 4)
  }

  claim result.is_within(2 * farthest)
  claim every choice in choices {
    has_room(result, shapes[choice.shape - first_shape].area, choice)
  }

  var reach = nowhere
  for done, choice in choices {
    invariant reach.is_within(2 * farthest) and (done == 0 or not reach.is_empty())

    reach = reach.union(shapes[choice.shape - first_shape].area.moved(choice.x, choice.y))
  }

  reach
}

fn mark_shapes(mark: Mark, style: Style) -> List<Shape> {
  claim if succeeds {
    result.size == 1 + mark.variants.size
      and every form, shape in result { is_mark_shape(shape, style) and is_form(shape, mark, form) }
  }

  var shapes: List<Shape> = [mark_shape(mark.bitmap, mark.is_detached, style)]
  for variant in mark.variants { shapes.push(mark_shape(variant, mark.is_detached, style)) }
  shapes
}

fn mark_shape(ink: Bitmap, is_detached: Bool, style: Style) -> Shape {
  claim if succeeds {
    result.ink == ink and result.is_detached == is_detached and is_mark_shape(result, style)
  }

  if ink.bounds.is_empty() { fail FontError.blank_mark }

  fence = spread(ink, style.clearance)
  Shape { ink, area: ink.bounds.grown(style.clearance), fence, is_detached }
}

// Returns a letter's ink together with a headline that starts `lead` columns before the pen.
fn with_headline(ink: Bitmap, role: LetterRole, style: Style, lead: u8) -> Bitmap {
  proved require role.has_headline()
  claim if succeeds {
    is_with_headline(result, ink, role, style, lead) and role.advance <= max_width
  }

  bar = Rect { left: -Int(lead), top: 0, right: role.advance, bottom: style.headline_thickness }
  area = ink.bounds.union(bar)
  if area.width() > max_width { fail FontError.letter_too_wide(area.width()) }

  traced(area, (x, y) => ink.has_ink(x, y) or (bar.has(x, y) and role.has_headline_at(x)))
}

// Whether every piece of an earlier font is still there, unchanged.
pub spec fn Font.extends(self, earlier: Font) -> Bool {
  @style == earlier.style
    and earlier.pieces.is_prefix_of(@pieces)
    and earlier.shapes.is_prefix_of(@shapes)
}

// Whether a piece has a letter's advance, and just the ink of its bitmap and its headline.
pub spec fn Font.has_letter(self, id: PieceId, letter: Letter) -> Bool {
  piece = @pieces.get(id.index) else return false
  :letter(role) = piece.role else return false
  alone = @shapes.get(piece.first_shape) else return false
  if role.advance != letter.advance or role.headline != letter.headline { return false }
  if letter.headline is :absent { return alone.ink == letter.bitmap }

  joined = @shapes.get(piece.first_shape + 1) else return false
  is_with_headline(alone.ink, letter.bitmap, role, @style, 0)
    and is_with_headline(joined.ink, letter.bitmap, role, @style, @style.cluster_gap)
}

// Whether a piece's choices are just a mark's bitmaps, with each nudge within the mark's limits.
pub spec fn Font.has_mark(self, id: PieceId, mark: Mark) -> Bool {
  piece = @pieces.get(id.index) else return false
  :mark(role) = piece.role else return false
  end_shape = piece.first_shape + 1 + mark.variants.size
  has_all(role.choices, piece.first_shape, end_shape, mark.nudge) and every choice in role.choices {
    is_offered(choice, piece.first_shape, 1 + mark.variants.size, mark.nudge)
      and @shapes.get(choice.shape) is some(shape)
      and is_form(shape, mark, choice.shape - piece.first_shape)
  }
}

// Form 0 is a mark's usual bitmap, and its variants follow.
spec fn is_form(shape: Shape, mark: Mark, form: Int) -> Bool {
  shape.is_detached == mark.is_detached
    and if form == 0 { shape.ink == mark.bitmap } else { mark.variants.get(form - 1) == shape.ink }
}

spec fn is_offered(choice: Choice, first_shape: Int, shape_count: Int, nudge: Nudge) -> Bool {
  first_shape <= choice.shape < first_shape + shape_count
    and -Int(nudge.left) <= choice.x <= nudge.right
    and -Int(nudge.up) <= choice.y <= nudge.down
}

// Whether there's a choice for every nudge of each of some shapes.
spec fn has_all(choices: [Choice], first_shape: Int, end_shape: Int, nudge: Nudge) -> Bool {
  every shape in first_shape..end_shape {
    every x in -Int(nudge.left)..Int(nudge.right) + 1 {
      every y in -Int(nudge.up)..Int(nudge.down) + 1 { has_choice(choices, shape, x, y) }
    }
  }
}

spec fn has_choice(choices: [Choice], shape: Int, x: Int, y: Int) -> Bool {
  any choice in choices { choice.shape == shape and choice.x == x and choice.y == y }
}

spec fn is_with_headline(
  whole: Mask,
  ink: Mask,
  role: LetterRole,
  style: Style,
  lead: Int,
) -> Bool {
  every y: Int {
    every x: Int {
      whole.is_inked(x, y) == (ink.is_inked(x, y) or is_in_headline(role, style, lead, x, y))
    }
  }
}

// Whether a pixel is in the headline of a letter that carries it back for `lead` columns.
internal spec fn is_in_headline(role: LetterRole, style: Style, lead: Int, x: Int, y: Int) -> Bool {
  -lead <= x < role.advance and is_along_headline(role.headline, style, x, y)
}

internal spec fn is_along_headline(headline: Headline, style: Style, x: Int, y: Int) -> Bool {
  0 <= y < style.headline_thickness and match headline {
    :full => true
    :open(from, to) => not from <= x < to
    :absent => false
  }
}

// What a layout relies on, of each piece.
internal spec fn is_sound(first_shape: Int, role: Role, shapes: [Shape], style: Style) -> Bool {
  match role {
    :letter(letter) => {
      is_sound_letter(first_shape, letter, shapes, style, 0)
        and (letter.headline is :absent
          or is_sound_letter(first_shape + 1, letter, shapes, style, style.cluster_gap))
    }
    :mark(mark) => {
      0 <= mark.last_variant < mark.choices.size
        and mark.choices[0].shape == first_shape
        and mark.choices[0].x == 0
        and mark.choices[0].y == 0
        and mark.reach.is_within(2 * farthest)
        and every choice in mark.choices {
          0 <= first_shape <= choice.shape < shapes.size
            and is_mark_shape(shapes[choice.shape], style)
            and has_room(mark.reach, shapes[choice.shape].area, choice)
        }
    }
  }
}

spec fn is_sound_letter(
  shape: Int,
  role: LetterRole,
  shapes: [Shape],
  style: Style,
  lead: Int,
) -> Bool {
  0 <= shape < shapes.size
    and is_letter_shape(shapes[shape], style)
    and shapes[shape].headline == role.headline
    and has_whole_headline(shapes[shape].ink, role, style, lead)
}

internal spec fn has_whole_headline(ink: Mask, role: LetterRole, style: Style, lead: Int) -> Bool {
  opaque
  every y in 0..Int(style.headline_thickness) {
    every x in -lead..Int(role.advance) {
      if is_in_headline(role, style, lead, x, y) { ink.is_inked(x, y) }
    }
  }
}

spec fn has_room(reach: Rect, area: Rect, choice: Choice) -> Bool {
  reach.left <= area.left + choice.x
    and area.right + choice.x <= reach.right
    and reach.top <= area.top + choice.y
    and area.bottom + choice.y <= reach.bottom
}

internal spec fn is_letter_shape(shape: Shape, style: Style) -> Bool {
  shape.area == shape.ink.bounds.union(around_opening(shape.headline, style))
    and (if shape.headline is :open(from, to) { from < to } else { true })
    and not shape.is_detached
    and is_body(shape.fence, shape.ink, shape.headline, style)
    and is_opening(shape.opening, shape.headline, style)
}

internal spec fn is_opening(opening: Mask, headline: Headline, style: Style) -> Bool {
  opaque
  every y: Int {
    every x: Int {
      opening.is_inked(x, y)
        == (headline is :open(from, to) and from <= x < to and 0 <= y < style.headline_thickness)
    }
  }
}

internal spec fn is_body(body: Mask, ink: Mask, headline: Headline, style: Style) -> Bool {
  opaque
  every y: Int {
    every x: Int {
      body.is_inked(x, y) == (ink.is_inked(x, y) and not is_along_headline(headline, style, x, y))
    }
  }
}

internal spec fn is_mark_shape(shape: Shape, style: Style) -> Bool {
  not shape.ink.bounds.is_empty()
    and shape.opening.rows.is_empty()
    and shape.area.left == shape.ink.bounds.left - style.clearance
    and shape.area.top == shape.ink.bounds.top - style.clearance
    and shape.area.right == shape.ink.bounds.right + style.clearance
    and shape.area.bottom == shape.ink.bounds.bottom + style.clearance
    and is_spread(shape.fence, shape.ink, style.clearance)
}
