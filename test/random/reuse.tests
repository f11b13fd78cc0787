// Lays random lines out again and again, since nothing of an earlier layout may show in a later
// one.

import stackedmarks { Line, Screen }
import ../support/helpers { collisions, parts_of, picture }
import ./samples { random_sample, real_clusters }

test "a line that has been used before is just like a new one" (seed: Int, cuts: [(u8, u8); 6]) {
  (font, clusters) = real_clusters(random_sample(seed))
  (frozen, parts) = (Frozen.of(font), parts_of(clusters))
  var used = Line.new(frozen, parts.size)
  used.lay_out(parts)
  for (start, size) in cuts {
    // A cut that starts at a mark is refused.
    some_parts = parts[Int(start) % (parts.size + 1)..].first_items(size)
    var fresh = Line.new(frozen, parts.size)
    used.lay_out(some_parts) catch _ {}
    fresh.lay_out(some_parts) catch _ {}

    expect used.size == fresh.size and used.bounds == fresh.bounds
    expect used.collision == fresh.collision and collisions(used) == collisions(fresh)
    expect picture(used) == picture(fresh) and drawn(used) == drawn(fresh)
    for part in 0..fresh.size { expect used.placement(part) == fresh.placement(part) }
  }
}

fn drawn(line: Line) -> List<u8> {
  screen = Screen.new(128, 64)
  var pixels = List.filled(screen.byte_count(), u8(0))
  line.draw_despite_collisions(screen, edit pixels, 32, 32)
  pixels
}
