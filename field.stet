// The space that a label is wrapped into.

must only panic explicitly

// Column 0 is the field's left edge, and y = 0 is the top of the first row's headline.
pub data Field {
  width: Length,

  // The usual distance from one row's headline to the next.
  pitch: Length,

  alignment: Alignment = :left,
}

pub type Length = Int where it >= 1
pub type Alignment = left | center | right

// `word_too_wide` has the index of the word's first part, and the width of its ink. `too_far` has
// the first part of a row that would start beyond 2^62 pixels, where its positions could overflow.
pub type FieldError = word_too_wide(Int, Int) | too_far(Int)

FieldError is Shown {
  fn text(self) -> Text {
    match self {
      :word_too_wide(part, width) => "the word at part {part} needs a field {width} pixels wide"
      :too_far(part) => "the row at part {part} would be over 2^62 pixels into the field"
    }
  }
}

// Returns the column in which a row's ink starts.
internal fn Field.indent(self, ink_width: Int) -> Int {
  proved require 0 <= ink_width <= @width

  spare = @width - ink_width
  match @alignment {
    :left => 0
    :center => spare / 2
    :right => spare
  }
}
