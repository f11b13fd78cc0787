import stackedmarks { Line, Point }

fn laid_out(spelling: Str) -> Line {
  typeface = load()
  parts = typeface.spell(spelling)
  var line = Line.new(typeface.font, parts.size)
  line.lay_out(parts)
  line
}

test "words with a reph beside a vowel are clear" {
  expect laid_out(each("ga na+e+reph", "stem+hook+tha+reph ka")).collision is none
}

test "each consonant is clear under each vowel, alone or with a reph or a dot, but for two" {
  consonant = each("tha", "na", "ma", "ga", "ta", "va", "pa", "ssa", "ka", "ra", "ja", "ttha")
  vowel = each("C", "C+stem", "C+e", "C+stem+e", "C+uu", "stem+hook+C")
  sign = each("", "+reph", "+dot")
  spelling = vowel.replace("C", consonant) + sign

  // The stems of these two are too far left for even the short hook.
  is_crowded = spelling is "stem+hook+ra+reph" | "stem+hook+ttha+reph"
  expect (laid_out(spelling).collision is not none) == is_crowded
}

test "a dot after the reph collides with it on ga, and both stay in their default places" {
  line = laid_out("ga+reph+dot")
  var pairs = List<(Int, Int)>()
  line.each_collision(pair => pairs.push((pair.first, pair.second)))
  expect pairs == [(1, 2)]
  for part in [1, 2] {
    expect line.placement(part).nudge == Point {} and line.placement(part).variant is none
  }
}
