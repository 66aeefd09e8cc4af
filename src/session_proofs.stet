// Rules that take several commands, or two sessions, to state. None of this file runs. Each pub
// function plays a game only so that `stet prove` can prove its claim, for every input.
part of session

import ./grading { Grade }
import ./totals { Tally }

// Whether two sessions differ at most in what's sealed, and in which traces they've counted.
spec fn look_alike(a: Session, b: Session) -> Bool {
  a.level == b.level
    and a.round.level == b.round.level
    and a.round.samples == b.round.samples
    and a.round.stage == b.round.stage
    and identical(a.totals, b.totals)
}

// No reply gives the onsets away. Two sessions that differ only in their onsets and seeds say the
// same things, and go on looking alike, until a request completes the round. That holds even if
// just one of them is on a replay.
pub fn replies_hide_the_onsets(
  take a: Session,
  take b: Session,
  request: Command,
  spare_seed: Seed,
) -> ProofOnly<Bool> {
  proved require look_alike(a, b) and not completes(a.round.stage, request)
  claim result

  var first = a, second = b
  greets_alike = first.greeting() == second.greeting()
  replies_alike = first.respond(request, spare_seed) == second.respond(request, spare_seed)
  proof_only(greets_alike and replies_alike and look_alike(first, second))
}

// Every trace can be picked perfectly. Whatever came before, a player who asks for it and types its
// two onsets is scored as exact on both.
pub fn exact_picks_get_class_zero(
  take session: Session,
  id: TraceId,
  onsets: Onsets,
  spare_seed: Seed,
) -> Bool {
  proved require onsets == seismogram.generate(id).onsets
  claim result

  var game = session
  _ = game.respond(:new_trace(id), spare_seed)
  _ = game.respond(:pick_next(onsets.p), spare_seed)
  _ = game.respond(:pick_next(onsets.s), spare_seed)
  game.round.stage is :scored(Score { p, s, .. })
    and p.error() == 0
    and p.class() == 0
    and s.error() == 0
    and s.class() == 0
}

// `show clean` takes the noise out of the trace that the score names. Whatever a player has typed,
// that's the trace that `show` draws for them.
pub fn score_names_my_trace(first_seed: Seed, turns: [(Command, Seed)]) -> Round {
  claim if result.stage is :scored(score) {
    result.samples == seismogram.generate(score.id).samples
  }

  var game = Session(first_seed)
  for (request, spare_seed) in turns {
    invariant game.round.samples == seismogram.generate(game.round.id()).samples

    _ = game.respond(request, spare_seed)
  }

  game.round
}

// Nobody can pad their totals, lose a trace from them or move one to another level. Whatever a
// player types, a level's totals are for as many traces as there were different ones at that level
// in their scores, up to 10,000 in all.
pub fn each_trace_counts_once(first_seed: Seed, turns: [(Command, Seed)], level: Level) -> Bool {
  claim result

  var game = Session(first_seed), finished = List<TraceId>()
  for (request, spare_seed) in turns {
    // A score that's still on show has been listed already.
    invariant if game.round.stage is :scored(score) { finished.has(score.id) }
    invariant if finished.size <= 10_000 {
      game.counted.traces() == finished
        and game.totals.at(level).p.class_counts.sum() == finished.count(id => id.level == level)
        and game.totals.at(level).s.class_counts.sum() == finished.count(id => id.level == level)
    }

    spec before = game
    _ = game.respond(request, spare_seed)

    // A score that this turn didn't make is the one from before, so it won't be listed twice.
    prove if game.round.stage is :scored(score) and not completes(before.round.stage, request) {
      finished.has(score.id)
    }

    // `respond` says what's counted only once the round is scored, so show first that it is.
    prove if completes(before.round.stage, request) { game.round.stage is :scored(_) }

    // `respond` speaks of each class's count, and the invariant of their sum.
    if game.round.stage is :scored(score) {
      proof adds_one_to_the_sum(before.totals.at(level).p, score.p, game.totals.at(level).p)

      // The same goes for S.
      proof adds_one_to_the_sum(before.totals.at(level).s, score.s, game.totals.at(level).s)
    }

    if game.round.stage is :scored(score) { finished.push_unique(score.id) }
  }

  at_level = finished.count(id => id.level == level)
  finished.size > 10_000
    or (game.totals.at(level).p.count() == at_level and game.totals.at(level).s.count() == at_level)
}

// One class gains one pick, so their sum does too. Proving that in the loop takes a long search.
proof fn adds_one_to_the_sum(before: Tally, graded: Grade, after: Tally) {
  claim if adds_one(before, graded, after) {
    after.class_counts.sum() == before.class_counts.sum() + 1
  }
}
