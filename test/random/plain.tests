// A plain version of the rules, in which ink is a list of pixels and every pair of parts is
// compared. It calls nothing in the package.

pub data Pixel { x: Int, y: Int }

// Anchors are named by their index. A letter offers all of them, and a mark may offer its own
// again. `opening` has the columns in which a letter that hangs is open.
pub data PlainLetter {
  ink: List<Pixel>,
  advance: Int,
  hangs: Bool,
  opening: List<Int>,
  anchors: List<Pixel>,
}

pub data PlainMark {
  forms: List<List<Pixel>>,
  anchor: Int,
  offers: Pixel?,
  is_detached: Bool,
  least_nudge: Pixel,
  greatest_nudge: Pixel,
}

// A letter and the marks on it.
pub data Stack { letter: PlainLetter, marks: List<PlainMark>, starts_cluster: Bool }

pub data Sample { thickness: Int, gap: Int, clearance: Int, stacks: List<Stack> }

// One place that a part may have. Form 0 is the usual one.
pub data Option { form: Int, nudge: Pixel, ink: List<Pixel> }

// The options are in order of preference. A letter has just one. `opening` has columns of the line.
pub data PlainPart {
  cluster: Int,
  letter: Int,
  is_mark: Bool,
  is_detached: Bool = false,
  hangs: Bool = false,
  opening: List<Int> = [],
  options: List<Option>,
}

const still = Pixel { x: 0, y: 0 }

fn Pixel.plus(self, other: Pixel) -> Pixel { Pixel { x: @x + other.x, y: @y + other.y } }

pub fn Sample.parts(self) -> List<PlainPart> {
  var parts = List<PlainPart>(), pen = 0, cluster = 0
  for index, stack in @stacks {
    letter = stack.letter
    var headline_start = pen
    if index > 0 and stack.starts_cluster {
      cluster += 1
      pen += @gap
      if not @stacks[index - 1].letter.hangs { headline_start = pen }
    }

    origin = Pixel { x: pen, y: 0 }
    var ink = letter.ink.map(pixel => pixel.plus(origin))
    for x in headline_start..pen + letter.advance {
      if not letter.hangs or letter.opening.has(x - pen) { continue }
      for y in 0..@thickness { ink.push(Pixel { x, y }) }
    }

    owner = parts.size
    options: List<Option> = [Option { form: 0, nudge: still, ink }]
    opening = if letter.hangs { letter.opening.map(column => pen + column) } else { [] }
    parts.push(PlainPart {
      cluster,
      letter: owner,
      is_mark: false,
      hangs: letter.hangs,
      opening,
      options,
    })

    var anchors = letter.anchors.map(anchor => anchor.plus(origin))
    for mark in stack.marks {
      anchor = anchors[mark.anchor]
      if mark.offers is some(offset) { anchors[mark.anchor] = anchor.plus(offset) }
      mark_options = options_for(mark, anchor, pen, pen + letter.advance - 1)
      parts.push(PlainPart {
        cluster,
        letter: owner,
        is_mark: true,
        is_detached: mark.is_detached,
        options: mark_options,
      })
    }

    pen += letter.advance
  }

  parts
}

fn options_for(
  mark: PlainMark,
  anchor: Pixel,
  first_column: Int,
  last_column: Int,
) -> List<Option> {
  usual = mark.forms[0].map(pixel => pixel.plus(anchor))
  var options = List<Option>()
  for x in mark.least_nudge.x..=mark.greatest_nudge.x {
    if x < 0 and anchor.x + x < first_column { continue }
    if x > 0 and anchor.x + x > last_column { continue }
    for y in mark.least_nudge.y..=mark.greatest_nudge.y {
      nudge = Pixel { x, y }
      for form, ink in mark.forms {
        moved = ink.map(pixel => pixel.plus(anchor).plus(nudge))
        if strays(usual, moved, first_column, last_column) { continue }
        options.push(Option { form, nudge, ink: moved })
      }
    }
  }

  options.sorted_by(option => {
    Pixel { x, y } = option.nudge
    (x.abs() + y.abs(), option.form, y.abs(), x, y)
  })
}

// Whether a move took the middle of a mark's ink, or all of it, further outside its letter.
fn strays(usual: [Pixel], moved: [Pixel], first_column: Int, last_column: Int) -> Bool {
  (was_first, was_last) = columns_of(usual)
  (first, last) = columns_of(moved)
  (was_middle, middle) = (F64(was_first + was_last) / 2.0, F64(first + last) / 2.0)
  (middle > F64(last_column) + 0.5 and middle > was_middle)
    or (middle < F64(first_column) - 0.5 and middle < was_middle)
    or (first > last_column and first > was_first)
    or (last < first_column and last < was_last)
}

fn columns_of(ink: [Pixel]) -> (Int, Int) {
  columns = ink.map(pixel => pixel.x).sorted()
  (columns[0], columns[columns.size - 1])
}

// Whether two parts collide, when they have the given options.
pub fn Sample.collide(self, a: PlainPart, a_option: Int, b: PlainPart, b_option: Int) -> Bool {
  if @closes_opening(a, a_option, b) or @closes_opening(b, b_option, a) { return true }
  for p in a.options[a_option].ink {
    for q in b.options[b_option].ink {
      distance = max((p.x - q.x).abs(), (p.y - q.y).abs())
      if distance > @clearance { continue }

      in_headline = @is_headline(a, p) or @is_headline(b, q)
      keep_apart = (a.cluster != b.cluster or a.is_detached or b.is_detached) and not in_headline
      is_collision = match Int(a.is_mark) + Int(b.is_mark) {
        2 => true
        1 => distance == 0 or keep_apart
        else => distance == 0 and keep_apart
      }

      if is_collision { return true }
    }
  }

  false
}

fn Sample.closes_opening(self, mark: PlainPart, option: Int, letter: PlainPart) -> Bool {
  if not mark.is_mark or letter.opening.is_empty() { return false }
  ink = mark.options[option].ink
  ink.any(p => letter.opening.has(p.x) and 0 <= p.y < @thickness)
    or [-1, @thickness].any(y => letter.opening.all(x => ink.has(Pixel { x, y })))
}

fn Sample.is_headline(self, part: PlainPart, pixel: Pixel) -> Bool {
  part.hangs and 0 <= pixel.y < @thickness and not part.opening.has(pixel.x)
}

// The parts that one would collide with if it had `option`, and the others had theirs in `chosen`.
pub fn Sample.blockers(
  self,
  parts: [PlainPart],
  chosen: [Int],
  part: Int,
  option: Int,
) -> List<Int> {
  List
    .filled_by(parts.size, other => other)
    .filter(other => other != part and @collide(parts[part], option, parts[other], chosen[other]))
}
