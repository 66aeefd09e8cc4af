import codec
import sha256

expect [0, 125, 250, 500, 750, 1250].map(angle => sine(angle)) == [0, 750, 1000, 0, -1000, 1000]

test "the same seed gives the same trace" (seed: Seed) { expect generate(seed) == generate(seed) }

test "different seeds give different traces" {
  traces = Set.of(List.filled_by(200, seed => generate(seed).samples))
  expect traces.size == 200
}

fn mean_size(samples: [Int]) -> Int { samples.sum(sample => sample.abs()) / samples.size }

test "there's noise before P, and the trace grows at each onset" {
  for seed in 0..2000 {
    Seismogram { samples, onsets: Onsets { p, s } } = generate(seed)
    expect mean_size(samples[..p]) > 0
    expect mean_size(samples[p..p + 20]) > mean_size(samples[..p])
    expect mean_size(samples[s..s + 25]) > mean_size(samples[s - 15..s])
  }
}

// Lines the traces up on an onset, and adds up how far each jumps at the sample `offset` from it.
// Noise keeps half of the last sample, so that half isn't part of the jump.
fn total_jump(traces: [Seismogram], onset: fn(Onsets) -> Int, offset: Int) -> Int {
  traces.sum(generated => {
    at = onset(generated.onsets) + offset
    (generated.samples[at] - generated.samples[at - 1] / 2).abs()
  })
}

// This sees only what a player does, and fails if the onsets are even one sample early or late.
test "over many traces, the samples are steady up to each onset and jump exactly there" {
  traces = List.filled_by(1000, seed => generate(seed))
  is_p = each(true, false)
  jumps = List.filled_by(7, back => {
    total_jump(traces, onsets => if is_p { onsets.p } else { onsets.s }, -back)
  })

  for before in jumps[1..] {
    expect 4 * jumps[0] > 5 * before
    expect jumps[1..].all(other => 4 * other < 5 * before)
  }
}

// Players share seeds, so a change to the generator mustn't go unnoticed.
test "seed 1 gives the trace that it always has" {
  Seismogram { samples, onsets } = generate(1)
  expect onsets == Onsets { p: 120, s: 164 }
  expect samples[..5] == [6, 74, 76, 3, -9]
  expect samples[118..126] == [29, 80, 100, 179, 106, -97, -286, -292]
  expect samples[295..] == [223, 127, -5, 39, -24]
}

// Sums up the onsets and every sample of 200 seeds in a row.
fn fingerprint(first_seed: Seed) -> Text {
  var text = ""
  for offset in 0..200 {
    Seismogram { samples, onsets } = generate(first_seed + offset)
    text.add("{onsets.p} {onsets.s} {samples.map(sample => "{sample}").join(" ")}\n")
  }

  codec.hex(sha256.sha256(text)[..8])
}

// If this fails, seeds that players have kept now give other traces, so mend the generator and not
// these values. The ranges cross the sizes at which a narrower number would lose part of a seed.
test "a thousand seeds give exactly the traces that they always have" {
  expect fingerprint(0) == "5b53e4bc9f5afb43"
  expect fingerprint(1_000_000_000 - 100) == "0d70ce97008d5169"
  expect fingerprint((1 << 32) - 100) == "00c18f48a8d8620a"
  expect fingerprint((1 << 53) - 100) == "55d6ae0b06331513"
  expect fingerprint(Int.max_value() - 199) == "1646555b65c3ed25"
}
