// Checks how a layout's time grows in fonts whose collisions form long chains. Those are too rare
// for growth.stet's random fonts to find, so these are made by varying some that are known.
// An argument says how many variations of each to try.

import random
import stackedmarks { Field, Label, Line }
import ./support/chains { Chain, all_chains }
import ./support/growth_check { grows_too_fast }

// The time should grow in step with a line, and with the square of a stack.
const line_limit = 24
const stack_limit = 160

// `with_pile` ends the chain with as many marks again, all in one place.
type Arrangement = in_line | in_label | with_pile

fn main() -> u8 {
  variations = if Env.args().first() is some(count) {
    count.to_int() else panic("the argument has to be a number")
  } else {
    4
  }

  var too_slow = 0, rng = random.new(0)
  for number, known in all_chains() {
    var chain = known
    for variation in 0..variations {
      for arrangement in Arrangement.all {
        limit = if chain.is_stack or arrangement == :with_pile { stack_limit } else { line_limit }
        if grows_too_fast(25, limit, times => time_layout(chain, arrangement, times)) {
          Console.print("variation {variation} of chain {number} is too slow {arrangement.name}")
          too_slow += 1
        }
      }

      chain = known.varied(edit rng).varied(edit rng)
    }
  }

  if too_slow == 0 { 0 } else { 1 }
}

fn time_layout(chain: Chain, arrangement: Arrangement, times: Int) -> Duration {
  (font, parts) = chain.repeated(times, pile: if arrangement == :with_pile { 4 * times } else { 0 })
  var line = Line.new(font, parts.size), label = Label.new(font, parts.size)
  start = Clock.monotonic()
  if arrangement == :in_label {
    label.lay_out(parts, Field { width: 40_000, pitch: 12 })
  } else {
    line.lay_out(parts)
  }

  Clock.monotonic() - start
}
