// One player's game, which answers each command with text.
import ./command { Command, Window, whole_trace }
import ./history { History }
import ./levels { Level }
import ./round { Round, Score, Stage }
import ./seismogram { Index, Onsets, Seed, TraceId }
import ./totals { LevelTotals, Totals, adds_one }
import ./wording

pub type Session {
  level: Level = :one,  // the player's, which a trace that they named needn't be at
  round: Round,
  totals: Totals = Totals(),
  counted: History = History(),
}

pub fn Session.new(seed: Seed) -> Session {
  claim result.level == :one
  claim identical(result.round, Round(TraceId { seed, level: :one }))
  claim every level: Level {
    result.totals.at(level).p.is_empty() and result.totals.at(level).s.is_empty()
  }

  claim result.counted.traces().is_empty()

  Session { round: Round(TraceId { seed, level: :one }) }
}

pub fn Session.greeting(self) -> Text {
  "{wording.welcome}{@show(whole_trace)}{wording.prompt(@round.stage, @round.level)}"
}

pub fn Session.is_large(self) -> Bool { @counted.is_large() }

// Whether a request is the S pick that completes a round.
spec fn completes(stage: Stage, request: Command) -> Bool {
  stage is :needs_s(p_pick) and request is :pick_s(index) | :pick_next(index) and p_pick < index
}

// Whether `after` is `before` with this score added at its trace's level, and at no other.
spec fn counts_at_its_level(before: Totals, score: Score, after: Totals) -> Bool {
  every level: Level {
    if level == score.id.level {
      adds_one(before.at(level).p, score.p, after.at(level).p)
        and adds_one(before.at(level).s, score.s, after.at(level).s)
    } else {
      identical(after.at(level), before.at(level))
    }
  }
}

// Whether a counted score is at the player's level, which isn't the top one, and is the last of
// five there whose picks are all within 3 samples, and so in class 0 or 1.
spec fn is_ready(game: Session, score: Score) -> Bool {
  LevelTotals { p, s } = game.totals.at(game.level)
  score.id.level == game.level
    and game.level != :three
    and p.recent_errors.size == 5
    and s.recent_errors.size == 5
    and every error in p.recent_errors + s.recent_errors { error <= 3 }
}

// `spare_seed` is used if the player asks for a new trace and names no seed.
pub fn Session.respond(edit self, request: Command, spare_seed: Seed) -> Text {
  // A trace enters its own level's totals when its S pick is accepted, unless it's among the latest
  // 10,000 that were counted. Nothing else changes any totals, or which traces are remembered.
  claim if completes(old @round.stage, request)
      and @round.stage is :scored(score)
      and not (old @counted).traces().has(score.id) {
    counts_at_its_level(old @totals, score, @totals)
      and @counted.traces() == (old @counted).traces().last_items(9_999) + [score.id]
  } else {
    identical(@totals, old @totals) and identical(@counted, old @counted)
  }

  // A score shows its own level's totals, and then an invitation exactly when one is earned.
  claim if completes(old @round.stage, request) and @round.stage is :scored(score) {
    is_replay = (old @counted).traces().has(score.id)
    result
      == wording.score(score)
        + (if is_replay { wording.not_counted } else { "" })
        + wording.level_totals(@totals, score.id.level)
        + (if not is_replay and is_ready(self, score) {
          wording.invitation(if @level == :one { :two } else { :three })
        } else {
          ""
        })
        + wording.prompt(@round.stage, @round.level)
  }

  // The picks that are scored are the ones that the player made, on the trace that they were dealt.
  claim match (old @round.stage, request) {
    (_, :new_trace(_) | :set_level(_)) => true
    (:needs_p, :pick_next(index)) | (:needs_p | :needs_s(_), :pick_p(index)) =>
      @round.stage == :needs_s(index)
    (:needs_s(p_pick), :pick_s(index) | :pick_next(index)) if p_pick < index => {
      @round.stage is :scored(score) and score.p.pick == p_pick and score.s.pick == index
    }
    else => @round.stage == old @round.stage
  }

  claim request is :new_trace(_) | :set_level(_) or @round.has_same_trace(old @round)

  // An S pick that isn't after the P pick costs nothing.
  claim if old @round.stage is :needs_s(p_pick)
      and request is :pick_s(index) | :pick_next(index)
      and index <= p_pick {
    identical(self, old self)
  }

  // A new trace depends on its seed and level alone, and its reply says no more than `show` would.
  claim if request is :new_trace(id) {
    identical(@round, Round(id else TraceId { seed: spare_seed, level: @level }))
      and result == @show(whole_trace) + wording.prompt(:needs_p, @round.level)
  }

  // Only `level N` changes the player's level, and it starts a random trace as `new` does.
  claim if request is :set_level(level) {
    @level == level
      and identical(@round, Round(TraceId { seed: spare_seed, level }))
      and result == @show(whole_trace) + wording.prompt(:needs_p, level)
  } else {
    @level == old @level
  }

  // A clean drawing changes nothing, and is given exactly when the trace is scored.
  claim if request is :show_clean(window) {
    answer = if @round.stage is :scored(score) {
      wording.clean_part(seismogram.clean_samples(score.id), @round.stage, window)
    } else {
      wording.refusal(:not_scored)
    }

    identical(self, old self) and result == answer + wording.prompt(@round.stage, @round.level)
  }

  // Help changes nothing, and but for its prompt, it's the same in every session.
  claim if request is :help {
    identical(self, old self)
      and result == wording.help() + wording.prompt(@round.stage, @round.level)
  }

  // A client can wait for the prompt, which always asks for what the round needs next.
  claim request is :quit or result.ends_with(wording.prompt(@round.stage, @round.level))

  reply = match request {
    :pick_next(index) => if @round.stage is :needs_p { @pick_p(index) } else { @pick_s(index) }
    :pick_p(index) => @pick_p(index)
    :pick_s(index) => @pick_s(index)
    :new_trace(id) => @deal(id else TraceId { seed: spare_seed, level: @level })
    :set_level(level) => {
      @level = level
      @deal(TraceId { seed: spare_seed, level })
    }
    :show_level => "Your level is {@level.number}.\n"
    :show(window) => @show(window)
    :show_clean(window) => @show_clean(window)
    :totals => wording.running_totals(@totals)
    :help => wording.help()
    :blank => ""
    :invalid(mistake) => wording.mistake(mistake)
    :quit => return wording.goodbye
  }

  reply + wording.prompt(@round.stage, @round.level)
}

fn Session.deal(edit self, id: TraceId) -> Text {
  @round = Round(id)
  @show(whole_trace)
}

fn Session.show(self, window: Window) -> Text {
  wording.trace_part(@round.samples, @round.stage, window)
}

fn Session.show_clean(self, window: Window) -> Text {
  samples = @round.clean_samples() catch reason { return wording.refusal(reason) }
  wording.clean_part(samples, @round.stage, window)
}

fn Session.pick_p(edit self, index: Index) -> Text {
  @round.pick_p(index) catch reason { return wording.refusal(reason) }
  "Your P pick is {index}.\n"
}

fn Session.pick_s(edit self, index: Index) -> Text {
  score = @round.pick_s(index) catch reason { return wording.refusal(reason) }
  level = score.id.level
  if @counted.has(score.id) {
    return wording.score(score) + wording.not_counted + wording.level_totals(@totals, level)
  }

  @counted.add(score.id)
  @totals.add(level, score.p, score.s)
  invitation = if @earned_level(level) is some(next) { wording.invitation(next) } else { "" }
  wording.score(score) + wording.level_totals(@totals, level) + invitation
}

// The level to invite the player to, now that a trace at `played` has been counted.
fn Session.earned_level(self, played: Level) -> Level? {
  LevelTotals { p, s } = @totals.at(played)
  if played == @level and p.is_on_target() and s.is_on_target() { played.next() } else { none }
}

// Whether two sessions differ at most in what's sealed, and in which traces they've counted.
spec fn look_alike(a: Session, b: Session) -> Bool {
  a.level == b.level
    and a.round.level == b.round.level
    and a.round.samples == b.round.samples
    and a.round.stage == b.round.stage
    and identical(a.totals, b.totals)
}

// No reply gives the onsets away. Two sessions that differ only in their onsets and seeds say the
// same things, and go on looking alike, until a request completes the round. That holds even if
// just one of them is on a replay. Nothing calls this.
pub fn replies_hide_the_onsets(
  take a: Session,
  take b: Session,
  request: Command,
  spare_seed: Seed,
) -> ProofOnly<Bool> {
  proved require look_alike(a, b) and not completes(a.round.stage, request)
  claim result

  var first = a, second = b
  greets_alike = first.greeting() == second.greeting()
  replies_alike = first.respond(request, spare_seed) == second.respond(request, spare_seed)
  proof_only(greets_alike and replies_alike and look_alike(first, second))
}

// Every trace can be picked perfectly. Whatever came before, a player who asks for it and types its
// two onsets is scored as exact on both. Nothing calls this.
pub fn exact_picks_get_class_zero(
  take session: Session,
  id: TraceId,
  onsets: Onsets,
  spare_seed: Seed,
) -> Bool {
  proved require onsets == seismogram.generate(id).onsets
  claim result

  var game = session
  _ = game.respond(:new_trace(id), spare_seed)
  _ = game.respond(:pick_next(onsets.p), spare_seed)
  _ = game.respond(:pick_next(onsets.s), spare_seed)
  game.round.stage is :scored(Score { p, s, .. })
    and p.error() == 0
    and p.class() == 0
    and s.error() == 0
    and s.class() == 0
}

// `show clean` takes the noise out of the trace that the score names. Whatever a player has typed,
// that's the trace that `show` draws for them. Nothing calls this.
pub fn score_names_my_trace(first_seed: Seed, turns: [(Command, Seed)]) -> Round {
  claim if result.stage is :scored(score) {
    result.samples == seismogram.generate(score.id).samples
  }

  var game = Session(first_seed)
  for (request, spare_seed) in turns {
    invariant game.round.samples == seismogram.generate(game.round.id()).samples

    _ = game.respond(request, spare_seed)
  }

  game.round
}

// Nobody can pad their totals, lose a trace from them or move one to another level. Whatever a
// player types, a level's totals are for as many traces as there were different ones at that level
// in their scores, up to 10,000 in all. Nothing calls this.
pub fn each_trace_counts_once(first_seed: Seed, turns: [(Command, Seed)], level: Level) -> Bool {
  claim result

  var game = Session(first_seed), finished = List<TraceId>()
  for (request, spare_seed) in turns {
    invariant if game.round.stage is :scored(score) { finished.has(score.id) }
    invariant if finished.size <= 10_000 {
      game.counted.traces() == finished
        and game.totals.at(level).p.class_counts.sum() == finished.count(id => id.level == level)
        and game.totals.at(level).s.class_counts.sum() == finished.count(id => id.level == level)
    }

    spec before = game
    _ = game.respond(request, spare_seed)
    prove if game.round.stage is :scored(score) and not completes(before.round.stage, request) {
      finished.has(score.id)
    }

    prove if completes(before.round.stage, request) { game.round.stage is :scored(_) }
    prove if game.round.stage is :scored(score)
        and completes(before.round.stage, request)
        and not before.counted.traces().has(score.id) {
      added = if score.id.level == level { 1 } else { 0 }
      game.totals.at(level).p.class_counts.sum()
          == before.totals.at(level).p.class_counts.sum() + added
        and game.totals.at(level).s.class_counts.sum()
          == before.totals.at(level).s.class_counts.sum() + added
    }

    if game.round.stage is :scored(score) { finished.push_unique(score.id) }
  }

  at_level = finished.count(id => id.level == level)
  finished.size > 10_000
    or (game.totals.at(level).p.count() == at_level and game.totals.at(level).s.count() == at_level)
}
