// Guesses a world that's worth adding to the linear program, by climbing in floats from worlds that
// are already in it. A guess is always checked exactly, so a bad one only costs time.
//
// Guessing is far cheaper than the full search, which is then mostly needed only for the last step.
// It also picks by steepest edge, the gain for each unit of change in the distribution, which often
// takes a tenth as many pivots as picking the largest gain.

import math
import random { Rng }
import ./diagram { Diagram }
import ./event { World }
import ./split { Split }

// More climbs save few pivots, on the problems in bench/.
const climbs = 6

// A step that gains less than this is taken to be a rounding error.
const least_step = 1e-12

// One entry of a world's column, which is 0 where the question is off. Each unit of it gains the
// price, and changes the amounts of the present worlds by the direction.
pub data Feature { split: Split, on_hit: F64, on_miss: F64, price: F64, direction: List<F64> }

// If no more names than this link the levels above any point to those below, the full search is
// about as cheap as a guess.
const narrow_width = 4

// On such problems, the full search's worlds tend to be simple ones, which often finish the job in
// this many pivots for each feature. So the scout only joins in if they haven't.
const idle_turns_per_feature = 5

// For each level of the diagram, `readers` has the features that depend on its name.
pub type Scout { readers: List<List<Size>>, idle_turns: Int, rng: Rng }

// A world, with its entry for each feature, and what those add up to.
type Spot { is_present: List<Bool>, entries: List<F64>, gain: F64, direction: List<F64> }

// The features of each guess have to have these splits, in this order. The last few are the goal's.
pub fn Scout.new(diagram: Diagram, splits: [Split], goal_size: Size = 1) -> Scout {
  var readers = List.filled(diagram.names.size, List<Size>())
  var last_linked = List.filled_by(diagram.names.size, level => level)
  for feature, split in splits {
    levels = diagram.levels_under([split.hit, split.off]).keys().sorted()
    for level in levels {
      readers[level].push(feature)
      if feature < splits.size - goal_size {
        last_linked[level] = max(last_linked[level], levels[levels.size - 1])
      }
    }
  }

  idle_turns = if width(last_linked) <= narrow_width {
    idle_turns_per_feature * splits.size
  } else {
    0
  }

  Scout { readers, idle_turns, rng: random.new(1) }
}

// Returns the most levels that are linked past any one point, given the last that each is linked
// to.
fn width(last_linked: [Int]) -> Int {
  var ending = List.filled(last_linked.size, 0), open = 0, most = 0
  for level, last in last_linked {
    ending[last] += 1
    open += 1 - ending[level]
    most = max(most, open)
  }

  most
}

pub fn Scout.sit_out(edit self, turns: Size) { @idle_turns = max(@idle_turns, turns) }

// Call this once for each pivot. It says whether to ask for a guess.
pub fn Scout.takes_turn(edit self) -> Bool {
  if @idle_turns == 0 { return true }
  @idle_turns -= 1
  false
}

// Returns whether the name at each level happens in a world that seems to gain, if it finds one.
pub fn Scout.guess(
  edit self,
  diagram: Diagram,
  features: [Feature],
  starts: [World],
) -> List<Bool>? {
  var best: List<Bool>? = none, best_score = least_step
  for _ in 0..min(climbs, starts.size) {
    start = starts[@rng.below(starts.size)]
    var spot = Spot(diagram, features, diagram.names.map(name => start.has(name)))

    // The limit on steps keeps rounding errors from leading a climb round in circles.
    for _ in 0..2 * diagram.names.size {
      level = @best_flip(diagram, features, edit spot) else break
      spot.flip(diagram, features, level, @readers[level])
    }

    if spot.score() > best_score { (best, best_score) = (spot.is_present, spot.score()) }
  }

  best
}

// Returns the level whose name does the most good if it's flipped. The spot is left as it was.
fn Scout.best_flip(self, diagram: Diagram, features: [Feature], edit spot: Spot) -> Size? {
  var best: Size? = none, best_score = spot.score() + least_step
  var changes = List<(Size, F64)>(), direction = copy spot.direction
  for level, readers in @readers {
    changes.clear()
    spot.is_present[level] = not spot.is_present[level]
    for at in readers {
      change = features[at].entry(diagram, spot.is_present) - spot.entries[at]
      if change != 0.0 { changes.push((at, change)) }
    }

    spot.is_present[level] = not spot.is_present[level]

    var gain = spot.gain
    for (at, change) in changes { gain += features[at].price * change }
    if gain <= best_score { continue }  // A score is never more than its gain.

    direction.copy_from(spot.direction)
    for (at, change) in changes { add_multiple(edit direction, change, features[at].direction) }
    score = steepness(gain, direction)
    if score > best_score { (best, best_score) = (level, score) }
  }

  best
}

fn Spot.new(diagram: Diagram, features: [Feature], take is_present: List<Bool>) -> Spot {
  var spot = Spot {
    is_present,
    entries: List.filled(features.size, 0.0),
    gain: 0.0,
    direction: List.filled(features[0].direction.size, 0.0),
  }

  for at, feature in features { spot.update(diagram, at, feature) }
  spot
}

fn Spot.flip(edit self, diagram: Diagram, features: [Feature], level: Size, readers: [Size]) {
  @is_present[level] = not @is_present[level]
  for at in readers { @update(diagram, at, features[at]) }
}

fn Spot.update(edit self, diagram: Diagram, at: Size, feature: Feature) {
  entry = feature.entry(diagram, @is_present)
  change = entry - replace(edit @entries[at], entry)
  if change == 0.0 { return }
  @gain += feature.price * change
  add_multiple(edit @direction, change, feature.direction)
}

fn Spot.score(self) -> F64 { steepness(@gain, @direction) }

fn Feature.entry(self, diagram: Diagram, is_present: [Bool]) -> F64 {
  if diagram.follow(@split.off, is_present) { return 0.0 }
  if diagram.follow(@split.hit, is_present) { @on_hit } else { @on_miss }
}

// A loss isn't scaled, or a climb would head for longer edges to make it look smaller.
fn steepness(gain: F64, direction: [F64]) -> F64 {
  if gain <= 0.0 { gain } else { gain / (1.0 + math.dot(direction, direction)).sqrt() }
}

fn add_multiple(edit sum: [F64], factor: F64, addend: [F64]) {
  require sum.size == addend.size

  for at, x in addend { sum[at] += factor * x }
}
