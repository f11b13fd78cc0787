// The check that the timing scripts share.

const scale = 8

// Whether a layout that's eight times as large takes over `limit` times as long. That should take 8
// times as long if the time grows in step, 64 for the square and 512 for the cube. So choose a
// limit between the right power and the next, to allow for a noisy machine.
pub fn grows_too_fast<E>(size: Int, limit: Int, time_layout: fn(Int) -> Duration fails E) -> Bool
    fails E {
  // A pause can spoil one measurement, but not five. A very short time is mostly noise.
  [0; 5].all(_ => {
    small = time_layout(size)
    large = time_layout(size * scale)
    large > 5ms and large > small * limit
  })
}
