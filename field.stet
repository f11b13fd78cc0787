// The space that a label is wrapped into.

pub data Field { width: Length }

pub type Length = Int where it >= 1

// `word_too_wide` has the index of the word's first part, and the width of its ink.
pub type FieldError = word_too_wide(Int, Int)

FieldError is Shown {
  fn text(self) -> Text {
    match self {
      :word_too_wide(part, width) => "the word at part {part} needs a field {width} pixels wide"
    }
  }
}
