// Terms and lemmas for the proof that solving keeps its promises.

part of search

// Says whether a match has only outcomes of the rules.
spec fn is_sound(found: Match, model: Model, inputs: [(Str, Fraction)]) -> Bool {
  belongs_to(found, model) and every point: Point {
    if found.demands.are_met(point) { is_outcome(model, inputs, found.combination, point) }
  }
}

spec fn belongs_to(found: Match, model: Model) -> Bool {
  found.demands.width == model.width() and picks_from(model.tables, found.combination)
}

spec fn shows(shown: Outcome, found: Match, model: Model) -> Bool {
  names_rows(shown.rows, model, found.combination)
    and shows_values(shown.values, model, found.fit.point)
    and found.fit.is_only == shown.leeway.is_empty()
    and every point: Point {
      if found.demands.are_met(point) { discloses(shown, model, found.combination, point) }
    }
}

// The leaders' outcomes tie with each other, and beat all of the matches' other outcomes.
spec fn lead(leaders: [Match], matches: [Match], preferences: [ParsedPreference]) -> Bool {
  every winner: Candidate {
    every rival: Candidate {
      if is_among(winner, leaders) and is_among(rival, matches) {
        if is_among(rival, leaders) {
          ties(preferences, winner, rival)
        } else {
          beats(preferences, winner, rival)
        }
      }
    }
  }
}

spec fn is_best_of(choice: Choice, matches: [Match], model: Model) -> Bool {
  (choice is :no_preference) == (model.preferences.size == 0) and match choice {
    :preferred(chosen) => chosen.leeway.is_empty() and show_leaders([chosen], matches, model)
    :tied(tied) => tied.size > 0 and show_leaders(tied, matches, model)
    :no_preference | :no_best => true
  }
}

spec fn show_leaders(shown: [Outcome], matches: [Match], model: Model) -> Bool {
  any leaders: List<Match> { are_shown_leaders(leaders, shown, matches, model) }
}

spec fn are_shown_leaders(
  leaders: [Match],
  shown: [Outcome],
  matches: [Match],
  model: Model,
) -> Bool {
  are_parts_of(leaders, matches)
    and lead(leaders, matches, model.preferences)
    and shown.size == leaders.size
    and every at in 0..leaders.size { shows(shown[at], leaders[at], model) }
}

spec fn are_complete_for(matches: [Match], model: Model, inputs: [(Str, Fraction)]) -> Bool {
  every rival: Candidate {
    if is_outcome(model, inputs, rival.combination, rival.point) { is_among(rival, matches) }
  }
}

// What's best among the matches is best among all outcomes.
proof fn leaders_are_the_best(
  shown: [Outcome],
  matches: [Match],
  model: Model,
  inputs: [(Str, Fraction)],
) {
  require every found in matches { is_sound(found, model, inputs) }
  require are_complete_for(matches, model, inputs)
  claim if show_leaders(shown, matches, model) { are_the_best(shown, model, inputs) }

  prove every leaders: List<Match> {
    every at in 0..shown.size {
      if are_shown_leaders(leaders, shown, matches, model) {
        wins(
          Candidate { combination: leaders[at].combination, point: leaders[at].fit.point },
          shown[at],
          shown,
          model,
          inputs,
        )
      }
    }
  } by {
    winner = Candidate { combination: leaders[at].combination, point: leaders[at].fit.point }
    prove is_among(winner, leaders)
    prove is_outcome(model, inputs, winner.combination, winner.point)
  }
}
