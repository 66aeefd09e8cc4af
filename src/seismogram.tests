import codec
import sha256
import ./helpers/measures { expect_strengths, first_traces, peaks_of }

expect [0, 125, 250, 500, 750, 1250].map(angle => sine(angle)) == [0, 750, 1000, 0, -1000, 1000]

test "the same seed and level give the same trace" (id: TraceId) {
  expect generate(id) == generate(id)
}

test "different seeds and levels give different traces" {
  traces = Level.all.flat_map(level => first_traces(level, 200))
  expect Set.of(traces.map(generated => generated.samples)).size == 600
}

test "a trace is its clean samples plus its noise" (id: TraceId) {
  clean = clean_samples(id)
  noise = draw_parts(id).noise
  Seismogram { samples, onsets } = generate(id)
  expect List.filled_by(clean.size, index => clean[index] + noise[index]) == samples
  expect clean.find_where(value => value != 0) == onsets.p
}

fn mean_size(samples: [Int]) -> Int { samples.sum(sample => sample.abs()) / samples.size }

test "there's noise before P, and the trace grows at each onset" {
  for generated in first_traces(each(Level.all), 2000) {
    Seismogram { samples, onsets: Onsets { p, s } } = generated
    expect mean_size(samples[..p]) > 0
    expect mean_size(samples[p..p + 20]) > mean_size(samples[..p])
    expect mean_size(samples[s..s + 25]) > mean_size(samples[s - 15..s])
  }
}

// Lines the traces up on an onset, and adds up how far each jumps at the sample `offset` from it.
// Noise keeps half of the last sample, so that half isn't part of the jump.
fn total_jump(traces: [Seismogram], onset: fn(Onsets) -> Int, offset: Int) -> Int {
  traces.sum(generated => {
    at = onset(generated.onsets) + offset
    (generated.samples[at] - generated.samples[at - 1] / 2).abs()
  })
}

// This sees only what a player does, and fails if the onsets are even one sample early or late. In
// more noise the jump is a smaller share of the whole, so it takes more traces to show it.
test "over many traces, the samples are steady up to each onset and jump exactly there" {
  // As a percentage of any of the six jumps before it, the onset's jump is over `least_at_onset`,
  // and the other five are under `most_before`.
  (level, count, least_at_onset, most_before) = each(
    (Level.one, 1000, 125, 125),
    (Level.two, 10_000, 107, 105),
    (Level.three, 10_000, 107, 105),
  )
  traces = first_traces(level, count)
  is_p = each(true, false)
  jumps = List.filled_by(7, back => {
    total_jump(traces, onsets => if is_p { onsets.p } else { onsets.s }, -back)
  })

  for before in jumps[1..] {
    expect 100 * jumps[0] > least_at_onset * before
    expect jumps[1..].all(other => 100 * other < most_before * before)
  }
}

// Players share seeds, so a change to the generator mustn't go unnoticed.
test "seed 1 gives the trace that it always has" {
  Seismogram { samples, onsets } = generate(TraceId { seed: 1, level: :one })
  expect onsets == Onsets { p: 120, s: 164 }
  expect samples[..5] == [6, 74, 76, 3, -9]
  expect samples[118..126] == [29, 80, 100, 179, 106, -97, -286, -292]
  expect samples[295..] == [223, 127, -5, 39, -24]
}

// Sums up the onsets and every sample of 200 seeds in a row.
fn fingerprint(first_seed: Seed, level: Level) -> Text {
  var text = ""
  for offset in 0..200 {
    Seismogram { samples, onsets } = generate(TraceId { seed: first_seed + offset, level })
    text.add("{onsets.p} {onsets.s} {samples.map(sample => "{sample}").join(" ")}\n")
  }

  codec.hex(sha256.sha256(text)[..8])
}

// If this fails, seeds that players have kept now give other traces, so mend the generator and not
// these values.
test "a thousand seeds at each level give exactly the traces that they always have" {
  // The ranges cross the sizes at which a narrower number would lose part of a seed.
  firsts = [0, 1_000_000_000 - 100, (1 << 32) - 100, (1 << 53) - 100, Int.max_value() - 199]
  level = each(Level.all)
  expect firsts.map(seed => fingerprint(Seed(seed), level)).join(" ") == match level {
    :one => "5b53e4bc9f5afb43 0d70ce97008d5169 00c18f48a8d8620a 55d6ae0b06331513 1646555b65c3ed25"
    :two => "32121c18e20f5423 bab9575f2461bf0e 7dda8fff125437bc 015a4a2f46416269 1454412d4526e86e"
    :three => "d0b28d4774735696 b7d8b4d600fa38b1 e0e5fb9b5d2b372d 63424b756416d19e d0b8ce7110947396"
  }
}

test "a hard trace has its level's strengths" (seed: Seed) {
  level = each(Level.two, Level.three)
  expect_strengths(generate(TraceId { seed, level }), level)
}

fn easy_picks(level: Level) -> Int {
  first_traces(level, 1000).count(generated => peaks_of(generated).is_p_onset_visible())
}

test "picking the first sample that tops the noise does worse at each level" {
  expect easy_picks(:one) > 850
  expect easy_picks(:two) < 650
  expect easy_picks(:three) < 450
}

fn distinct(all_parts: [Parts], measure: fn(Parts) -> Int) -> List<Int> {
  Set.of(all_parts.map(parts => measure(parts))).keys().sorted()
}

fn span(low: Int, high: Int) -> List<Int> { List.filled_by(high - low + 1, at => low + at) }

test "onsets, periods and rise times vary as widely at every level" {
  level = each(Level.all)
  all_parts = List.filled_by(2000, seed => draw_parts(TraceId { seed, level }))
  expect distinct(all_parts, parts => parts.p_wave.onset) == span(50, 150)
  expect distinct(all_parts, parts => parts.s_wave.onset - parts.p_wave.onset) == span(40, 100)
  expect distinct(all_parts, parts => parts.p_wave.period) == span(6, 10)
  expect distinct(all_parts, parts => parts.s_wave.period) == span(14, 22)
  expect distinct(all_parts, parts => parts.p_wave.rise_time) == span(1, 8)
  expect distinct(all_parts, parts => parts.s_wave.rise_time) == span(3, 12)
}

// About 10 in 1,000 agree by chance.
test "a trace's onsets are no help at another level, with that seed or the next" {
  (level, other) = each((Level.one, Level.two), (Level.one, Level.three), (Level.two, Level.three))
  (shift, other_shift) = each((0, 0), (0, 1), (1, 0))
  ours = first_traces(level, 1001)[shift..].map(generated => generated.onsets)
  theirs = first_traces(other, 1001)[other_shift..].map(generated => generated.onsets)
  expect span(0, 999).count(at => ours[at].p == theirs[at].p) < 30
  expect span(0, 999).count(at => ours[at].s == theirs[at].s) < 30
}

// The search for a fair trace has no limit, so no shape of wave may keep it going. At one fair try
// in ten, even the unluckiest of the 2^63 seeds should need under 500.
test "over a tenth of tries are fair, at each extreme of the waves' shapes" {
  level = each(Level.two, Level.three)
  :hard(recipe) = level.recipe else panic("not a hard level")
  var rng = random.new(0)
  for corner in 0..256 {
    at_end = List.filled_by(8, bit => (corner >> bit) % 2 == 1)
    p_shape = Wave {
      onset: if at_end[0] { 150 } else { 50 },
      amplitude: 250,
      period: if at_end[1] { 10 } else { 6 },
      rise_time: if at_end[2] { 8 } else { 1 },
      decay_time: if at_end[3] { 40 } else { 20 },
    }

    s_shape = Wave {
      onset: p_shape.onset + if at_end[4] { 100 } else { 40 },
      amplitude: 550,
      period: if at_end[5] { 22 } else { 14 },
      rise_time: if at_end[6] { 12 } else { 3 },
      decay_time: if at_end[7] { 80 } else { 40 },
    }

    var fair = 0
    for _ in 0..100 {
      samples = draw_hard_parts(edit rng, p_shape, s_shape, recipe).samples()
      if levels.is_fair(level, samples, p_shape.onset, s_shape.onset) { fair += 1 }
    }

    expect fair > 10
  }
}
