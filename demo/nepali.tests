import stackedmarks { Line }

fn laid_out(spelling: Str) -> Line {
  typeface = load()
  parts = typeface.spell(spelling)
  var line = Line.new(typeface.font, parts.size)
  line.lay_out(parts)
  line
}

test "words with a reph beside a vowel are clear" {
  expect laid_out(each("ga na+e+reph", "stem+hook+tha+reph ka")).collision is none
}
