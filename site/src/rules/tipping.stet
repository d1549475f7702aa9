// How far one weight can move, while the others stay put, before the winner changes.
import ./measures { Measure }
import ./packaging { Letter }
import ./ranking
import ./scoring { Outcome, Weight, Weights, max_weight }

pub fn winners_at(
  outcomes: [Outcome],
  weights: Weights,
  measure: Measure,
  weight: Weight,
) -> List<Letter> {
  var shifted = copy weights
  shifted.set(measure, weight)
  ranking.winners(outcomes, shifted)
}

// Who wins at each setting of one weight.
pub type Sweep { winners: List<List<Letter>> }
  claim @winners.size == max_weight + 1

pub fn Sweep.new(outcomes: [Outcome], weights: Weights, measure: Measure) -> Sweep {
  claim every weight: Weight {
    result.at(weight) == winners_at(outcomes, weights, measure, weight)
  }

  Sweep {
    winners: List.filled_by(max_weight + 1, it => winners_at(outcomes, weights, measure, it)),
  }
}

pub fn Sweep.at(self, weight: Weight) -> List<Letter> { @winners[weight] }

// Returns the nearest higher setting that has other winners.
pub fn Sweep.change_above(self, now: Weight) -> Weight? {
  claim if result is some(found) { found > now and @at(found) != @at(now) }
  claim every weight: Weight {
    if weight > now and @at(weight) != @at(now) { result is some(found) and found <= weight }
  }

  for weight in now + 1..=max_weight {
    if @winners[weight] != @winners[now] { return weight }
  }

  none
}

pub fn Sweep.change_below(self, now: Weight) -> Weight? {
  claim if result is some(found) { found < now and @at(found) != @at(now) }
  claim every weight: Weight {
    if weight < now and @at(weight) != @at(now) { result is some(found) and found >= weight }
  }

  for weight in reverse 0..now {
    if @winners[weight] != @winners[now] { return weight }
  }

  none
}

// A run of settings that have the same winners. Both of its ends are included.
pub data Band { key from: Weight, to: Weight, winners: List<Letter> }

// The bands lie end to end over the first `count` settings, with no gap or overlap.
pub spec fn fill_the_track(bands: [Band], count: Int) -> Bool {
  count == start_of(bands, bands.size) and every i in 0..bands.size {
    bands[i].from == start_of(bands, i) and bands[i].from <= bands[i].to
  }
}

spec fn start_of(bands: [Band], index: Int) -> Int {
  if index == 0 { 0 } else { bands[index - 1].to + 1 }
}

spec fn Sweep.is_drawn_by(self, bands: [Band], count: Int) -> Bool {
  fill_the_track(bands, count) and every band in bands {
    every weight: Weight {
      if band.from <= weight <= band.to { band.winners == @at(weight) }
    }
  }
}

pub fn Sweep.bands(self) -> List<Band> {
  claim @is_drawn_by(result, max_weight + 1)

  var bands = List<Band>()
  for weight, winners in @winners {
    if bands.last()?.winners == winners {
      bands[bands.size - 1].to = weight
    } else {
      bands.push(Band { from: weight, to: weight, winners })
    }
  }

  bands
}
