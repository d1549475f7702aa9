// The brief's rules, stated about a whole study and proved for every study.
import ./measures { Measure }
import ./packaging { Letter, Option }
import ./prices { price }
import ./ranking { is_among, place }
import ./requirements
import ./scenario { Event, Scenario }
import ./scoring { Outcome, Weight, Weights, exact_score }
import ./shipping { Shipment }
import ./study { Study }
import ./timetable
import ./tipping { Sweep, winners_at }

pub proof fn all_face_the_same_year(given: Study) {
  claim every outcome in given.outcomes() {
    outcome.lines.size == given.scenario.events.size
      and every i in 0..outcome.lines.size { outcome.lines[i].event == given.scenario.events[i] }
  }
}

pub proof fn every_event_costs_its_price(given: Study, measure: Measure) {
  claim every outcome in given.outcomes() {
    every line in outcome.lines {
      line.amount(measure)
        == price(given.scenario, outcome.option, line.event, line.shipment, measure)
    }
  }
}

// She's never shown an event that makes an option cheaper, or an update that's free to download.
pub proof fn nothing_comes_free(year: Scenario, option: Option, event: Event, shipment: Shipment?) {
  claim every measure: Measure { price(year, option, event, shipment, measure) >= 0 }
  claim if price(year, option, event, shipment, :rebuilds) > 0 {
    price(year, option, event, shipment, :download) > 0
  }
}

pub proof fn every_cost_is_the_sum_of_its_events(given: Study, measure: Measure) {
  claim every outcome in given.outcomes() {
    outcome.costs.get(measure) == outcome.lines.sum(line => line.amount(measure))
  }
}

pub proof fn every_option_keeps_the_timetable(given: Study) {
  claim every outcome in given.outcomes() {
    timetable.is_kept(given.scenario, outcome.option, outcome.lines.map(line => line.shipment))
  }
}

pub proof fn weights_leave_the_costs_alone(given: Study, weights: Weights) {
  claim identical(Study { ..given, weights }.outcomes(), given.outcomes())
}

// The next two together say that adding or removing options never reorders the rest.
pub proof fn an_outcome_ignores_the_other_options(given: Study, options: List<Option>) {
  claim every before in given.outcomes() {
    every after in (Study { ..given, options }).outcomes() {
      if identical(before.option, after.option) { identical(before, after) }
    }
  }
}

pub proof fn a_pair_keeps_its_order(
  before: [Outcome],
  after: [Outcome],
  one: Outcome,
  other: Outcome,
  weights: Weights,
) {
  require is_among(one, before) and is_among(one, after)

  spec led_before = place(one, before, weights) < place(other, before, weights)
  claim led_before == (place(one, after, weights) < place(other, after, weights))

  // In the first list, the order comes down to a comparison of the two.
  proof ranking.places_follow_the_pair(one, other, before, weights)

  // In the second, it comes down to the same one.
  proof ranking.places_follow_the_pair(one, other, after, weights)
}

pub proof fn a_winner_meets_every_requirement(given: Study, weights: Weights) {
  claim every letter in ranking.winners(given.outcomes(), weights) {
    any option in given.options {
      option.letter == letter
        and requirements.are_met(
          given.requirements,
          given.scenario,
          option,
          given.assess(option).lines,
        )
    }
  }
}

// So options that tie share the win, and no others do.
pub proof fn the_lowest_exact_score_wins(given: Study, letter: Letter) {
  claim ranking.winners(given.outcomes(), given.weights).has(letter)
    == any outcome in given.outcomes() {
      outcome.option.letter == letter
        and outcome.is_eligible()
        and every rival in given.outcomes() {
          if rival.is_eligible() {
            exact_score(outcome.costs, given.budgets, given.weights)
              <= exact_score(rival.costs, given.budgets, given.weights)
          }
        }
    }

  prove every outcome in given.outcomes() {
    outcome.burden(given.weights) == exact_score(outcome.costs, given.budgets, given.weights)
  } by {
    // The ranking compares burdens, so it's enough that those are the exact scores.
    scoring.a_burden_is_the_exact_score(outcome, given.budgets, given.weights)
  }
}

// She's never told to choose an option when another that's allowed is cheaper in every way.
pub proof fn a_winner_is_never_worse_at_everything(given: Study, worse: Outcome, better: Outcome) {
  require is_among(worse, given.outcomes()) and is_among(better, given.outcomes())
  require better.is_eligible()
  require any measure: Measure { given.weights.get(measure) > 0 }
  require every measure: Measure { better.costs.get(measure) < worse.costs.get(measure) }
  claim not ranking.wins(worse, given.outcomes(), given.weights)

  proof scoring.more_cost_is_more_points(better, worse, given.budgets)
}

// A slider's track never promises a winner that she doesn't get when she slides there.
pub proof fn a_track_foretells_the_winners(
  outcomes: [Outcome],
  before: Weights,
  after: Weights,
  measure: Measure,
  weight: Weight,
) {
  require scoring.is_slid(before, after, measure, weight)

  spec sweep = Sweep(outcomes, before, measure)
  claim sweep.at(weight) == ranking.winners(outcomes, after)
  claim tipping.fill_the_track(sweep.bands(), 101)
  claim every band in sweep.bands() {
    if band.from <= weight <= band.to { band.winners == ranking.winners(outcomes, after) }
  }

  proof tipping.the_ranking_agrees(outcomes, before, after, measure, weight)
}

// She's never told that a weight has more room than it has, or sent to a setting that changes
// nothing.
pub proof fn a_tipping_point_is_the_nearest(
  outcomes: [Outcome],
  weights: Weights,
  measure: Measure,
  weight: Int,
) {
  require 0 <= weight <= 1000

  spec sweep = Sweep(outcomes, weights, measure)
  spec now = weights.get(measure)
  spec shown = if weight > now { sweep.change_above(now) } else { sweep.change_below(now) }
  claim if winners_at(outcomes, weights, measure, weight) == ranking.winners(outcomes, weights) {
    shown != weight
  } else {
    shown is some(found) and (now < found <= weight or weight <= found < now)
  }

  proof tipping.the_ranking_agrees(outcomes, weights, weights, measure, now)
}

pub proof fn no_setting_names_an_option_thats_ruled_out(
  outcomes: [Outcome],
  weights: Weights,
  measure: Measure,
  weight: Int,
) {
  require 0 <= weight <= 1000
  claim every letter in Sweep(outcomes, weights, measure).at(weight) {
    any it in outcomes { it.option.letter == letter and it.breaches.is_empty() }
  }
}

// Every file, save and edit is checked by is_sound, and this says what she gets from that.
pub proof fn a_sound_study_hangs_together(given: Study) {
  require given.is_sound()

  spec libraries = given.scenario.libraries.map(library => library.id)
  spec events = given.scenario.events
  claim 1 <= libraries.size <= 12 and events.size <= 120
  claim are_distinct(libraries) and are_distinct(events.map(event => event.id))
  claim are_distinct(given.options.map(option => option.letter))
  claim every event in events {
    match event.what {
      :fix(id) => libraries.has(id)
      :upgrade(upgrade) => every id in upgrade.changed { libraries.has(id) }
      :release | :away(_) => true
    }
  }

  claim every option in given.options {
    every id, _ in option.sources { libraries.has(id) }
  }
}

spec fn are_distinct<T: Equal>(values: [T]) -> Bool {
  every later in 0..values.size {
    every earlier in 0..later { values[earlier] != values[later] }
  }
}
