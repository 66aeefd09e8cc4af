// One trace, from its deal to its score. Only this module can read the true onsets, and it does so
// only to score the picks.
import ./grading { Grade }
import ./levels { Level }
import ./seismogram { Index, Onsets, Seed, TraceId, sample_count }

sealed Hidden

// The seed is hidden too, since playing it on a second connection would show the onsets.
type Answer { seed: Seed, onsets: Onsets }

pub data Score { id: TraceId, p: Grade, s: Grade }

pub type Stage = needs_p | needs_s(p_pick: Index) | scored(Score)

pub type Round {
  pub readonly level: Level,
  pub readonly samples: List<Int>,
  pub readonly stage: Stage,
  answer: Hidden<Answer>,
}
  claim @samples.size == sample_count
  claim if @stage is :scored(score) { score.p.pick < score.s.pick and score.id == @id() }

pub type Refusal = no_p_pick | not_after_p(p_pick: Index) | already_scored | not_scored

pub fn Round.new(id: TraceId) -> Round {
  claim result.stage is :needs_p and result.level == id.level
  claim result.samples == seismogram.generate(id).samples
  claim result.unseal() == Answer { seed: id.seed, onsets: seismogram.generate(id).onsets }

  generated = seismogram.generate(id)
  answer = Answer { seed: id.seed, onsets: generated.onsets }
  Round { level: id.level, samples: generated.samples, stage: :needs_p, answer: Hidden(answer) }
}

fn Round.unseal(self) -> Answer { reveal @answer }

pub spec fn Round.id(self) -> TraceId { TraceId { seed: @unseal().seed, level: @level } }

pub spec fn Round.has_same_trace(self, other: Round) -> Bool {
  @level == other.level and @samples == other.samples and identical(@answer, other.answer)
}

// Sets the P pick, or moves it. It isn't graded yet, because its grade would be a hint.
pub fn Round.pick_p(edit self, pick: Index) fails Refusal {
  claim fails == (old @stage is :scored(_))
  claim @stage == if fails { old @stage } else { :needs_s(pick) }
  claim identical(self, Round { ..old self, stage: @stage })

  if @stage is :scored(_) { fail Refusal.already_scored }
  @stage = :needs_s(pick)
}

// Takes the S pick, and scores both picks.
pub fn Round.pick_s(edit self, pick: Index) -> Score fails Refusal {
  claim succeeds == (old @stage is :needs_s(p_pick) and p_pick < pick)
  claim if fails { identical(self, old self) }
  claim identical(self, Round { ..old self, stage: @stage })
  claim if succeeds {
    @stage == :scored(result) and old @stage == :needs_s(result.p.pick) and result.s.pick == pick
  }

  claim if succeeds {
    @unseal()
      == Answer { seed: result.id.seed, onsets: Onsets { p: result.p.onset, s: result.s.onset } }
  }

  p_pick = match @stage {
    :needs_p => fail Refusal.no_p_pick
    :needs_s(p_pick) => p_pick
    :scored(_) => fail Refusal.already_scored
  }

  if pick <= p_pick { fail Refusal.not_after_p(p_pick) }

  Answer { seed, onsets } = @unseal()
  score = Score {
    id: TraceId { seed, level: @level },
    p: Grade { pick: p_pick, onset: onsets.p },
    s: Grade { pick, onset: onsets.s },
  }

  @stage = :scored(score)
  score
}

// The trace without its noise. That gives the onsets away, so it's only for a scored trace. It's
// made again from the score's seed, so that a round holds nothing more that has to be hidden.
pub fn Round.clean_samples(self) -> List<Int> fails Refusal {
  :scored(score) = @stage else fail Refusal.not_scored
  seismogram.clean_samples(score.id)
}
