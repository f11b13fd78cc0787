// Decides how far the resolver follows each move.
//
// Each of its rounds goes over the whole line, and ordinary text needs one or two. A line that
// needs many has a chain, in which each move makes room for the next, and could need a round for
// each link. So later rounds look further around each move, to follow a chain to its end. The first
// rounds don't, since that's slower and may choose other places.
//
// A step goes from an area to everywhere that the marks which can reach it could go.

must only panic explicitly

const plain_rounds = 8

// Each step makes a round slower, so a longer run is left to be narrowed with the whole line.
const most_run_steps = 8

type Rounds = Int where 0 <= it <= plain_rounds + most_run_steps

// How many rounds there have been, and how many of those had to narrow the whole line.
internal data Effort { rounds: Rounds = 0, narrowings: Rounds = 0 }

internal fn Effort.count_round(edit self, has_narrowed: Bool) {
  if @rounds < plain_rounds { @rounds += 1 }
  if has_narrowed and @narrowings < plain_rounds + most_run_steps { @narrowings += 1 }
}

// How many steps around a stuck mark are narrowed with it, or none if that isn't tried yet. Each
// further narrowing of the whole line shows that there were too few.
internal fn Effort.run_steps(self) -> Int? {
  if @narrowings < plain_rounds { none } else { @narrowings - plain_rounds }
}

// How many steps around an emptied place get another look. One step takes in every mark whose
// partner could use that place.
internal fn Effort.wake_steps(self) -> Int {
  if @rounds < plain_rounds { 0 } else { 1 + (@run_steps() else 0) }
}
