// Seed 1 has its onsets at 120 and 164.
const seed_1 = TraceId { seed: 1, level: :one }

test "the S pick scores both picks, and P can move until then" {
  var round = Round(seed_1)
  round.pick_p(299)
  round.pick_p(122)
  expect round.pick_s(160)
    == Score { id: seed_1, p: Grade { pick: 122, onset: 120 }, s: Grade { pick: 160, onset: 164 } }
}

test "an S pick at or before the P pick is refused, even if it's the true onset" {
  var round = Round(seed_1)
  round.pick_p(170)
  expect round.pick_s(each(0, 164, 169, 170)) fails :not_after_p(170)
  expect round.stage == :needs_s(170)
  expect round.pick_s(171).s.error() == 7
}

test "an S pick before the true P onset is scored, since a refusal would be a hint" {
  var round = Round(seed_1)
  round.pick_p(0)
  expect round.pick_s(1).s.class() == 4
}

test "S needs a P pick first, and a scored trace takes no more picks" {
  var round = Round(seed_1)
  expect round.pick_s(164) fails :no_p_pick
  round.pick_p(100)
  _ = round.pick_s(200)
  expect round.pick_p(120) fails :already_scored
  expect round.pick_s(164) fails :already_scored
}

test "the clean samples are refused until both picks are scored" {
  var round = Round(seed_1)
  expect round.clean_samples() fails :not_scored
  round.pick_p(170)
  expect round.clean_samples() fails :not_scored
  expect round.pick_s(164) fails :not_after_p(170)
  expect round.clean_samples() fails :not_scored
  _ = round.pick_s(171)
  expect round.clean_samples()[118..123] == [0, 0, 50, 122, 91]
}
