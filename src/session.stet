// One player's game, which answers each command with text. To see how it's played, start at the
// `match` that ends `Session.respond`. The claims above that say what one command may do, and
// session_proofs.stet has the rules that take several commands, or two sessions, to state.
part session_proofs

import ./command { Command, Window, whole_trace }
import ./history { History }
import ./levels { Level }
import ./round { Round, Score, Stage }
import ./seismogram { Index, Onsets, Seed, TraceId }
import ./totals { LevelTotals, Totals, adds_one }
import ./wording

pub type Session {
  level: Level = :one,  // the player's, which a trace that they named needn't be at
  round: Round,
  totals: Totals = Totals(),
  counted: History = History(),
}

pub fn Session.new(seed: Seed) -> Session {
  claim result.level == :one
  claim identical(result.round, Round(TraceId { seed, level: :one }))
  claim every level: Level {
    result.totals.at(level).p.is_empty() and result.totals.at(level).s.is_empty()
  }

  claim result.counted.traces().is_empty()

  Session { round: Round(TraceId { seed, level: :one }) }
}

pub fn Session.greeting(self) -> Text {
  "{wording.welcome}{@show(whole_trace)}{wording.prompt(@round.stage, @round.level)}"
}

pub fn Session.history_size(self) -> Size { @counted.size() }

// `spare_seed` is used if the player asks for a new trace and names no seed.
pub fn Session.respond(edit self, request: Command, spare_seed: Seed) -> Text {
  // A trace enters its own level's totals when its S pick is accepted, unless it's among the latest
  // 10,000 that were counted. Nothing else changes any totals, or which traces are remembered.
  claim if completes(old @round.stage, request)
      and @round.stage is :scored(score)
      and not (old @counted).traces().has(score.id) {
    counts_at_its_level(old @totals, score, @totals)
      and @counted.traces() == (old @counted).traces().last_items(9_999) + [score.id]
  } else {
    identical(@totals, old @totals) and identical(@counted, old @counted)
  }

  // A score shows its own level's totals, and then an invitation exactly when one is earned.
  claim if completes(old @round.stage, request) and @round.stage is :scored(score) {
    is_replay = (old @counted).traces().has(score.id)
    result
      == wording.score(score)
        + (if is_replay { wording.not_counted } else { "" })
        + wording.level_totals(@totals, score.id.level)
        + (if not is_replay and is_ready(self, score) {
          wording.invitation(if @level == :one { :two } else { :three })
        } else {
          ""
        })
        + wording.prompt(@round.stage, @round.level)
  }

  // The picks that are scored are the ones that the player made, on the trace that they were dealt.
  claim match (old @round.stage, request) {
    (_, :new_trace(_) | :set_level(_)) => true
    (:needs_p, :pick_next(index)) | (:needs_p | :needs_s(_), :pick_p(index)) =>
      @round.stage == :needs_s(index)
    (:needs_s(p_pick), :pick_s(index) | :pick_next(index)) if p_pick < index => {
      @round.stage is :scored(score) and score.p.pick == p_pick and score.s.pick == index
    }
    else => @round.stage == old @round.stage
  }

  claim request is :new_trace(_) | :set_level(_) or @round.has_same_trace(old @round)

  // An S pick that isn't after the P pick costs nothing.
  claim if old @round.stage is :needs_s(p_pick)
      and request is :pick_s(index) | :pick_next(index)
      and index <= p_pick {
    identical(self, old self)
  }

  // A new trace depends on its seed and level alone, and its reply says no more than `show` would.
  claim if request is :new_trace(id) {
    identical(@round, Round(id else TraceId { seed: spare_seed, level: @level }))
      and result == @show(whole_trace) + wording.prompt(:needs_p, @round.level)
  }

  // Only `level N` changes the player's level, and it starts a random trace as `new` does.
  claim if request is :set_level(level) {
    @level == level
      and identical(@round, Round(TraceId { seed: spare_seed, level }))
      and result == @show(whole_trace) + wording.prompt(:needs_p, level)
  } else {
    @level == old @level
  }

  // A clean drawing changes nothing, and is given exactly when the trace is scored.
  claim if request is :show_clean(window) {
    answer = if @round.stage is :scored(score) {
      wording.clean_part(seismogram.clean_samples(score.id), @round.stage, window)
    } else {
      wording.refusal(:not_scored)
    }

    identical(self, old self) and result == answer + wording.prompt(@round.stage, @round.level)
  }

  // Help changes nothing, and but for its prompt, it's the same in every session.
  claim if request is :help {
    identical(self, old self)
      and result == wording.help() + wording.prompt(@round.stage, @round.level)
  }

  // A client can wait for the prompt, which always asks for what the round needs next.
  claim request is :quit or result.ends_with(wording.prompt(@round.stage, @round.level))

  reply = match request {
    :pick_next(index) => if @round.stage is :needs_p { @pick_p(index) } else { @pick_s(index) }
    :pick_p(index) => @pick_p(index)
    :pick_s(index) => @pick_s(index)
    :new_trace(id) => @deal(id else TraceId { seed: spare_seed, level: @level })
    :set_level(level) => {
      @level = level
      @deal(TraceId { seed: spare_seed, level })
    }
    :show_level => wording.player_level(@level)
    :show(window) => @show(window)
    :show_clean(window) => @show_clean(window)
    :totals => wording.running_totals(@totals)
    :help => wording.help()
    :blank => ""
    :invalid(mistake) => wording.mistake(mistake)
    :quit => return wording.goodbye
  }

  reply + wording.prompt(@round.stage, @round.level)
}

fn Session.deal(edit self, id: TraceId) -> Text {
  @round = Round(id)
  @show(whole_trace)
}

fn Session.show(self, window: Window) -> Text {
  wording.trace_part(@round.samples, @round.stage, window)
}

fn Session.show_clean(self, window: Window) -> Text {
  samples = @round.clean_samples() catch reason { return wording.refusal(reason) }
  wording.clean_part(samples, @round.stage, window)
}

fn Session.pick_p(edit self, index: Index) -> Text {
  @round.pick_p(index) catch reason { return wording.refusal(reason) }
  wording.p_picked(index)
}

fn Session.pick_s(edit self, index: Index) -> Text {
  score = @round.pick_s(index) catch reason { return wording.refusal(reason) }
  level = score.id.level
  is_replay = @counted.has(score.id)
  if not is_replay {
    @counted.add(score.id)
    @totals.add(level, score.p, score.s)
  }

  notice = if is_replay { wording.not_counted } else { "" }
  earned = if is_replay { none } else { @earned_level(level) }
  invitation = if earned is some(next) { wording.invitation(next) } else { "" }
  wording.score(score) + notice + wording.level_totals(@totals, level) + invitation
}

// The level to invite the player to, now that a trace at `played` has been counted.
fn Session.earned_level(self, played: Level) -> Level? {
  LevelTotals { p, s } = @totals.at(played)
  if played == @level and p.is_on_target() and s.is_on_target() { played.next() } else { none }
}

// The rest of this file defines terms for the claims above. None of it runs.

// Whether a request is the S pick that completes a round.
spec fn completes(stage: Stage, request: Command) -> Bool {
  stage is :needs_s(p_pick) and request is :pick_s(index) | :pick_next(index) and p_pick < index
}

// Whether `after` is `before` with this score added at its trace's level, and at no other.
spec fn counts_at_its_level(before: Totals, score: Score, after: Totals) -> Bool {
  every level: Level {
    if level == score.id.level {
      adds_one(before.at(level).p, score.p, after.at(level).p)
        and adds_one(before.at(level).s, score.s, after.at(level).s)
    } else {
      identical(after.at(level), before.at(level))
    }
  }
}

// Whether a counted score is at the player's level, which isn't the top one, and is the last of
// five there whose picks are all within 3 samples, and so in class 0 or 1.
spec fn is_ready(game: Session, score: Score) -> Bool {
  LevelTotals { p, s } = game.totals.at(game.level)
  score.id.level == game.level
    and game.level != :three
    and p.recent_errors.size == 5
    and s.recent_errors.size == 5
    and every error in p.recent_errors + s.recent_errors { error <= 3 }
}
