import codec
import sha256

expect [0, 125, 250, 500, 750, 1250].map(angle => sine(angle)) == [0, 750, 1000, 0, -1000, 1000]

test "the same seed and level give the same trace" (id: TraceId) {
  expect generate(id) == generate(id)
}

fn first_traces(level: Level, count: Size) -> List<Seismogram> {
  List.filled_by(count, seed => generate(TraceId { seed, level }))
}

test "different seeds and levels give different traces" {
  traces = Level.all.flat_map(level => first_traces(level, 200))
  expect Set.of(traces.map(generated => generated.samples)).size == 600
}

test "a trace is its clean samples plus its noise" (id: TraceId) {
  clean = clean_samples(id)
  noise = draw_parts(id).noise
  Seismogram { samples, onsets } = generate(id)
  expect List.filled_by(clean.size, index => clean[index] + noise[index]) == samples
  expect clean.find_where(value => value != 0) == onsets.p
}

fn mean_size(samples: [Int]) -> Int { samples.sum(sample => sample.abs()) / samples.size }

test "there's noise before P, and the trace grows at each onset" {
  for generated in first_traces(each(Level.all), 2000) {
    Seismogram { samples, onsets: Onsets { p, s } } = generated
    expect mean_size(samples[..p]) > 0
    expect mean_size(samples[p..p + 20]) > mean_size(samples[..p])
    expect mean_size(samples[s..s + 25]) > mean_size(samples[s - 15..s])
  }
}

// Lines the traces up on an onset, and adds up how far each jumps at the sample `offset` from it.
// Noise keeps half of the last sample, so that half isn't part of the jump.
fn total_jump(traces: [Seismogram], onset: fn(Onsets) -> Int, offset: Int) -> Int {
  traces.sum(generated => {
    at = onset(generated.onsets) + offset
    (generated.samples[at] - generated.samples[at - 1] / 2).abs()
  })
}

// This sees only what a player does, and fails if the onsets are even one sample early or late.
test "over many traces, the samples are steady up to each onset and jump exactly there" {
  traces = first_traces(:one, 1000)
  is_p = each(true, false)
  jumps = List.filled_by(7, back => {
    total_jump(traces, onsets => if is_p { onsets.p } else { onsets.s }, -back)
  })

  for before in jumps[1..] {
    expect 4 * jumps[0] > 5 * before
    expect jumps[1..].all(other => 4 * other < 5 * before)
  }
}

// In more noise the jump is a smaller share of the whole, but it's still at the onset.
test "over many hard traces, the samples first jump at each onset" {
  traces = first_traces(each(Level.two, Level.three), 10_000)
  is_p = each(true, false)
  jumps = List.filled_by(7, back => {
    total_jump(traces, onsets => if is_p { onsets.p } else { onsets.s }, -back)
  })

  for before in jumps[1..] {
    expect 100 * jumps[0] > 107 * before
    expect jumps[1..].all(other => 100 * other < 105 * before)
  }
}

// Players share seeds, so a change to the generator mustn't go unnoticed.
test "seed 1 gives the trace that it always has" {
  Seismogram { samples, onsets } = generate(TraceId { seed: 1, level: :one })
  expect onsets == Onsets { p: 120, s: 164 }
  expect samples[..5] == [6, 74, 76, 3, -9]
  expect samples[118..126] == [29, 80, 100, 179, 106, -97, -286, -292]
  expect samples[295..] == [223, 127, -5, 39, -24]
}

// Sums up the onsets and every sample of 200 seeds in a row.
fn fingerprint(first_seed: Seed, level: Level = :one) -> Text {
  var text = ""
  for offset in 0..200 {
    Seismogram { samples, onsets } = generate(TraceId { seed: first_seed + offset, level })
    text.add("{onsets.p} {onsets.s} {samples.map(sample => "{sample}").join(" ")}\n")
  }

  codec.hex(sha256.sha256(text)[..8])
}

// If this fails, seeds that players have kept now give other traces, so mend the generator and not
// these values. The ranges cross the sizes at which a narrower number would lose part of a seed.
test "a thousand seeds give exactly the traces that they always have" {
  expect fingerprint(0) == "5b53e4bc9f5afb43"
  expect fingerprint(1_000_000_000 - 100) == "0d70ce97008d5169"
  expect fingerprint((1 << 32) - 100) == "00c18f48a8d8620a"
  expect fingerprint((1 << 53) - 100) == "55d6ae0b06331513"
  expect fingerprint(Int.max_value() - 199) == "1646555b65c3ed25"
}

test "so do a thousand seeds at each of the harder levels" {
  firsts = [0, 1_000_000_000 - 100, (1 << 32) - 100, (1 << 53) - 100, Int.max_value() - 199]
  expect firsts.map(seed => fingerprint(Seed(seed), :two)).join(" ")
    == "32121c18e20f5423 bab9575f2461bf0e 7dda8fff125437bc 015a4a2f46416269 1454412d4526e86e"
  expect firsts.map(seed => fingerprint(Seed(seed), :three)).join(" ")
    == "d0b28d4774735696 b7d8b4d600fa38b1 e0e5fb9b5d2b372d 63424b756416d19e d0b8ce7110947396"
}

fn peak(samples: [Int]) -> Int {
  samples.map(sample => sample.abs()).max() else panic("no samples")
}

test "a hard trace has its level's strengths" (seed: Seed) {
  (level, lowest, highest) = each((Level.two, 2.0, 3.0), (Level.three, 1.5, 2.0))
  Seismogram { samples, onsets: Onsets { p, s } } = generate(TraceId { seed, level })
  expect lowest <= F64(peak(samples[p..p + 20])) / F64(peak(samples[..p])) <= highest
  expect F64(peak(samples[s..s + 20])) / F64(peak(samples[s - 20..s])) >= 1.5
}

// Counts the traces on which the first sample that tops the noise is within 1 of the P onset.
fn easy_picks(level: Level) -> Int {
  first_traces(level, 1000).count(generated => {
    Seismogram { samples, onsets } = generated
    noise = peak(samples[..onsets.p])
    samples[onsets.p..onsets.p + 2].any(sample => sample.abs() > noise)
  })
}

test "picking the first sample that tops the noise does worse at each level" {
  expect easy_picks(:one) > 850
  expect easy_picks(:two) < 650
  expect easy_picks(:three) < 450
}

fn distinct(all_parts: [Parts], measure: fn(Parts) -> Int) -> List<Int> {
  Set.of(all_parts.map(parts => measure(parts))).keys().sorted()
}

fn span(low: Int, high: Int) -> List<Int> { List.filled_by(high - low + 1, at => low + at) }

test "onsets, periods and rise times vary as widely at every level" {
  level = each(Level.all)
  all_parts = List.filled_by(2000, seed => draw_parts(TraceId { seed, level }))
  expect distinct(all_parts, parts => parts.p_wave.onset) == span(50, 150)
  expect distinct(all_parts, parts => parts.s_wave.onset - parts.p_wave.onset) == span(40, 100)
  expect distinct(all_parts, parts => parts.p_wave.period) == span(6, 10)
  expect distinct(all_parts, parts => parts.s_wave.period) == span(14, 22)
  expect distinct(all_parts, parts => parts.p_wave.rise_time) == span(1, 8)
  expect distinct(all_parts, parts => parts.s_wave.rise_time) == span(3, 12)
}

// About 10 in 1,000 agree by chance.
test "a trace's onsets are no help at another level, with that seed or the next" {
  (level, other) = each((Level.one, Level.two), (Level.one, Level.three), (Level.two, Level.three))
  (shift, other_shift) = each((0, 0), (0, 1), (1, 0))
  ours = first_traces(level, 1001)[shift..].map(generated => generated.onsets)
  theirs = first_traces(other, 1001)[other_shift..].map(generated => generated.onsets)
  expect span(0, 999).count(at => ours[at].p == theirs[at].p) < 30
  expect span(0, 999).count(at => ours[at].s == theirs[at].s) < 30
}

// The search for a fair trace has no limit, so no shape of wave may keep it going. At one fair try
// in ten, even the unluckiest of the 2^63 seeds should need under 500.
test "over a tenth of tries are fair, at each extreme of the waves' shapes" {
  level = each(Level.two, Level.three)
  var rng = random.new(0)
  for corner in 0..256 {
    at_end = List.filled_by(8, bit => (corner >> bit) % 2 == 1)
    p_shape = Wave {
      onset: if at_end[0] { 150 } else { 50 },
      amplitude: 250,
      period: if at_end[1] { 10 } else { 6 },
      rise_time: if at_end[2] { 8 } else { 1 },
      decay_time: if at_end[3] { 40 } else { 20 },
    }

    s_shape = Wave {
      onset: p_shape.onset + if at_end[4] { 100 } else { 40 },
      amplitude: 550,
      period: if at_end[5] { 22 } else { 14 },
      rise_time: if at_end[6] { 12 } else { 3 },
      decay_time: if at_end[7] { 80 } else { 40 },
    }

    var fair = 0
    for _ in 0..100 {
      samples = draw_noisy_parts(edit rng, p_shape, s_shape, level).samples()
      if levels.is_fair(level, samples, p_shape.onset, s_shape.onset) { fair += 1 }
    }

    expect fair > 10
  }
}
