// Checks how a layout's time grows in fonts whose collisions form long chains. Those are too rare
// for growth.stet's random fonts to find, so these are made by varying some that are known.
// An argument says how many variations of each to try.

import random
import stackedmarks { Field, Label, Line }
import ./support/chains { Chain, all_chains }

// Eight times as many marks should take 8 times as long in a line and 64 in a stack, and one power
// more would be 64 or 512. The limits are between those, to allow for a noisy machine.
const scale = 8
const line_limit = 24
const stack_limit = 160

// `with_pile` ends the chain with as many marks again, all in one place.
type Arrangement = in_line | in_label | with_pile

fn main() -> u8 {
  variations = if Env.args().first() is some(count) {
    count.to_int() else panic("the argument has to be a number")
  } else {
    4
  }

  var too_slow = 0, rng = random.new(0)
  for number, known in all_chains() {
    var chain = known
    for variation in 0..variations {
      for arrangement in Arrangement.all {
        // A pause can spoil one measurement, but not five.
        if [0; 5].all(_ => grows_too_fast(chain, arrangement)) {
          Console.print("variation {variation} of chain {number} is too slow {arrangement.name}")
          too_slow += 1
        }
      }

      chain = known.varied(edit rng).varied(edit rng)
    }
  }

  if too_slow == 0 { 0 } else { 1 }
}

fn grows_too_fast(chain: Chain, arrangement: Arrangement) -> Bool {
  small = time_layout(chain, arrangement, 25)
  large = time_layout(chain, arrangement, 25 * scale)
  is_stacked = chain.is_stack or arrangement == :with_pile
  large > 5ms and large > small * if is_stacked { stack_limit } else { line_limit }
}

fn time_layout(chain: Chain, arrangement: Arrangement, times: Int) -> Duration {
  (font, parts) = chain.repeated(times, pile: if arrangement == :with_pile { 4 * times } else { 0 })
  var line = Line.new(font, parts.size), label = Label.new(font, parts.size)
  start = Clock.monotonic()
  if arrangement == :in_label {
    label.lay_out(parts, Field { width: 40_000, pitch: 12 })
  } else {
    line.lay_out(parts)
  }

  Clock.monotonic() - start
}
