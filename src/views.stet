// Counts what can be seen of a painting from one spot, today and once the work is done.
import ./changes { Change }
import ./columns { Sample, Stack }
import ./proofs/lists
import ./sight { Block, Eye }

// How many of the painting's samples are in sight today, and how many of those would be lost.
pub data View { in_sight: Size, lost: Size } where lost <= in_sight

pub spec fn is_hidden_today(standing: [Block], eye: Eye, sample: Sample) -> Bool {
  any block in standing { block.hides(eye, sample) }
}

// The samples that one eye can see today. A column that's all hidden has an empty stack.
pub type Sight { pub readonly eye: Eye, pub readonly stacks: List<Stack> }

pub spec fn Sight.samples(self) -> [Sample] { columns.samples_in(@stacks) }

pub fn Sight.new(eye: Eye, stacks: [Stack], standing: [Block]) -> Sight {
  claim result.eye == eye
  claim result.samples()
    == columns.samples_in(stacks).filter(sample => not is_hidden_today(standing, eye, sample))

  Sight { eye, stacks: stacks.map(stack => part_in_sight(stack, eye, standing)) }
}

fn part_in_sight(stack: Stack, eye: Eye, standing: [Block]) -> Stack {
  claim result.samples()
    == stack.samples().filter(sample => not is_hidden_today(standing, eye, sample))

  shadows = standing.filter_map(block => block.shadow(eye, stack.column))
  heights = stack.heights.filter(height => not shadows.any(shadow => shadow.has(eye, height)))
  proof lists.filter_before_map(
    stack.heights,
    height => not shadows.any(shadow => shadow.has(eye, height)),
    height => Sample { column: stack.column, height },
    sample => not is_hidden_today(standing, eye, sample),
  )
  Stack { column: stack.column, heights }
}

pub fn Sight.is_harmed_by(self, change: Change) -> Bool {
  claim result == any sample in @samples() { change.takes(@eye, sample) }

  @stacks.any(stack => {
    not stack.heights.is_empty()
      and change.portion(@eye, stack.column) is some(portion)
      and stack.heights.any(height => portion.has(@eye, height))
  })
}

pub spec fn is_taken(changes: [Change], eye: Eye, sample: Sample) -> Bool {
  any change in changes { change.takes(eye, sample) }
}

// Whether the changes take each of the samples.
pub fn Sight.taken_by(self, changes: [Change]) -> List<Bool> {
  claim result == @samples().map(sample => is_taken(changes, @eye, sample))

  @stacks.flat_map(stack => taken_from(stack, @eye, changes))
}

// Each change is only tried on the rows that the earlier ones have left.
fn taken_from(stack: Stack, eye: Eye, changes: [Change]) -> List<Bool> {
  claim result == stack.samples().map(sample => is_taken(changes, eye, sample))

  var rows_left = List.filled_by(stack.heights.size, row => row)
  for at, change in changes {
    invariant every row in rows_left { 0 <= row < stack.heights.size }
    invariant every row, sample in stack.samples() {
      rows_left.has(row) != is_taken(changes[..at], eye, sample)
    }

    if rows_left.is_empty() { break }
    portion = change.portion(eye, stack.column) else continue
    rows_left.retain(row => not portion.has(eye, stack.heights[row]))
  }

  var taken = List.filled(stack.heights.size, true)
  for at, row in rows_left {
    invariant taken.size == stack.heights.size
      and every other, is_lost in taken { is_lost != rows_left[..at].has(other) }

    taken[row] = false
  }

  taken
}

pub fn Sight.view_after(self, changes: [Change]) -> View {
  claim result.in_sight == @samples().size

  // A point counts once, however many changes take it.
  claim result.lost == @samples().count(sample => is_taken(changes, @eye, sample))

  taken = @taken_by(changes)
  View { in_sight: taken.size, lost: taken.count(is_lost => is_lost) }
}

// The share of today's view that would be lost, or none if there's no view to lose.
pub fn View.percent_lost(self) -> Int? {
  claim (result is none) == (@in_sight == 0)
  claim if result is some(percent) { (percent * @in_sight - 100 * @lost).abs() < @in_sight }

  // A loss is never rounded away, and a view that partly survives never reads as gone.
  claim if result is some(percent) {
    (percent == 0) == (@lost == 0) and (percent == 100) == (@lost == @in_sight)
  }

  if @in_sight == 0 { return none }
  nearest = Int((i128(@lost) * 200 + @in_sight) / (2 * @in_sight))
  if 0 < @lost < @in_sight { nearest.clamp(1, 99) } else { nearest }
}
