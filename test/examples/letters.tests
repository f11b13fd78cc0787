// A line's letters, its headline and its bounds.

import stackedmarks { Bitmap, Font, Letter, Rect, Style }
import ../support/helpers { art, laid_out, picture }
import ../support/stems { narrow_letter }

test "the headline is drawn across letters and the gaps between clusters" {
  var font = Font.new(Style { cluster_gap: 2 })
  a = font.add_letter(narrow_letter())
  expect picture(laid_out(font, [[a, a], [a]])) == """
    ###########
    .#..#....#.
    .#..#....#.
    """
}

test "a thick headline is joined in all of its rows" {
  var font = Font.new(Style { headline_thickness: 2, cluster_gap: 1 })
  a = font.add_letter(narrow_letter())
  expect picture(laid_out(font, [[a], [a]])) == """
    #######
    #######
    .#...#.
    """
}

test "the headline is as thick as the font says, up to the limit" {
  thickness = each(1, 2, 3, 4, 9, 255)
  var font = Font.new(Style { headline_thickness: u8(thickness), cluster_gap: 1 })
  bare = font.add_letter(Letter { bitmap: Bitmap.blank(), advance: 2 })
  expect picture(laid_out(font, [[bare], [bare]]))
    == List<Text>.filled(thickness, "#####").join("\n")
}

test "the headline stops at a space, and starts again with the next word" {
  var font = Font.new(Style { cluster_gap: 1 })
  a = font.add_letter(narrow_letter())
  space = font.add_letter(Letter { bitmap: Bitmap.blank(), advance: 1, headline: :absent })
  expect picture(laid_out(font, [[a], [space], [a]])) == """
    ###...###
    .#.....#.
    .#.....#.
    """
}

test "bounds have ink that overhangs, and leave out spaces" {
  var font = Font.new()
  tail = font.add_letter(Letter { bitmap: art("....# ..#.. #....", 2, 1), advance: 1 })
  space = font.add_letter(Letter { bitmap: Bitmap.blank(), advance: 9, headline: :absent })
  bounds = laid_out(font, [[space], [tail], [space]]).bounds
  expect bounds == Rect { left: 7, top: -1, right: 12, bottom: 2 }
  expect laid_out(font, [[space]]).bounds is none
  expect laid_out(font, []).bounds is none
}
