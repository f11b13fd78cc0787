import stackedmarks { Bitmap, Font, Letter, Line, Rect, Style }
import ../support/helpers { art, laid_out, parts_of, picture }
import ../support/stems { narrow_letter }

test "the headline is drawn across letters and the gaps between clusters" {
  var font = Font.new(Style { cluster_gap: 2 })
  a = font.add_letter(narrow_letter())
  expect picture(laid_out(font, [[a, a], [a]])) == """
    ###########
    .#..#....#.
    .#..#....#.
    """
}

test "a thick headline is joined in all of its rows" {
  var font = Font.new(Style { headline_thickness: 2, cluster_gap: 1 })
  a = font.add_letter(narrow_letter())
  expect picture(laid_out(font, [[a], [a]])) == """
    #######
    #######
    .#...#.
    """
}

test "the headline is as thick as the font says, up to the limit" {
  thickness = each(1, 2, 3, 4, 9, 255)
  var font = Font.new(Style { headline_thickness: u8(thickness), cluster_gap: 1 })
  bare = font.add_letter(Letter { bitmap: Bitmap.blank(), advance: 2 })
  expect picture(laid_out(font, [[bare], [bare]]))
    == List<Text>.filled(thickness, "#####").join("\n")
}

test "the headline stops at a space, and starts again with the next word" {
  var font = Font.new(Style { cluster_gap: 1 })
  a = font.add_letter(narrow_letter())
  space = font.add_letter(Letter { bitmap: Bitmap.blank(), advance: 1, headline: :absent })
  expect picture(laid_out(font, [[a], [space], [a]])) == """
    ###...###
    .#.....#.
    .#.....#.
    """
}

test "a letter's own opening in the headline is kept" {
  var font = Font.new(Style { cluster_gap: 1 })
  a = font.add_letter(narrow_letter())
  open =
    font.add_letter(Letter { bitmap: art(".#... .#.#. .###."), advance: 5, headline: :open(1, 3) })
  expect picture(laid_out(font, [[a], [open], [a]])) == """
    ######.######
    .#...#.#...#.
    .#...###...#.
    """
}

test "bounds have ink that overhangs, and leave out spaces" {
  var font = Font.new()
  tail = font.add_letter(Letter { bitmap: art("....# ..#.. #....", 2, 1), advance: 1 })
  space = font.add_letter(Letter { bitmap: Bitmap.blank(), advance: 9, headline: :absent })
  bounds = laid_out(font, [[space], [tail], [space]]).bounds
  expect bounds == Rect { left: 7, top: -1, right: 12, bottom: 2 }
  expect laid_out(font, [[space]]).bounds is none
  expect laid_out(font, []).bounds is none
}

test "a letter has to fit in a row mask, with its headline and the gap" {
  var font = Font.new(Style { cluster_gap: 2 })
  expect font.add_letter(Letter { ..narrow_letter(), advance: 54 }) succeeds
  expect font.add_letter(Letter { ..narrow_letter(), advance: 55 }) fails :letter_too_wide(57)
  expect font.add_letter(Letter { ..narrow_letter(), advance: 9000, headline: :absent }) succeeds
}

test "an opening has to be inside its letter" {
  var font = Font.new()
  expect font.add_letter(Letter {
    ..narrow_letter(),
    headline: each(:open(1, 4), :open(2, 2), :open(2, 1)),
  }) fails :bad_opening
}

test "a line that's refused leaves nothing of the one before" {
  var font = Font.new()
  a = font.add_letter(narrow_letter())
  var line = Line.new(Frozen.of(font), 2)
  line.lay_out(parts_of([[a], [a]]))
  expect line.lay_out(parts_of([[a], [a], [a]])) fails :no_room(3)
  expect line.size == 0 and line.bounds is none and not line.has_ink(0, 0)

  later = font.add_letter(narrow_letter())
  expect line.lay_out(parts_of([[a], [later]])) fails :unknown_piece(1)
}
