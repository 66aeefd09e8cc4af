# Pick the Onset

This is a game for students of seismology, who need practice at spotting where waves arrive on a
noisy record of ground motion. An earthquake's P (primary) wave reaches a station first, and its
slower, usually larger S (secondary) wave follows. A wave's *onset* is the first sample that it
moves, and your *pick* is the sample where you think that is.

The server sends you a *trace*, which is a synthetic record with both waves buried in noise. You
pick the two onsets, and it then reveals the true ones, grades each pick and keeps running totals,
so that you can watch your picking improve.

## Starting the server

    stet build
    tmp/main --listen 127.0.0.1:9000

It prints `listening on 127.0.0.1:9000`, and runs until you press Ctrl-C. To let other machines
connect, give it an address that they can reach.

The server is meant for a class on a network that it trusts. It has as many places as its memory and
its limit on open files allow. When it's full, it tells a newcomer so, and closes their connection.
It sets no limit of its own for each address, so anyone on that network could take every place.

## Playing a round

In another terminal, connect with any line client:

    nc 127.0.0.1 9000

A random trace of 300 samples arrives at once, with a line for each: its index, its value and a bar.
Every reply but a goodbye ends with a prompt, which is the only line that begins with `>`.

Here's a whole session. You type the line that follows each prompt, and square brackets mark the
lines that are cut. It begins with `new 1`, which asks for the trace whose *seed* is 1, so you'll see
just the same.

    Pick the Onset
    Each trace hides a P onset, and a later S onset whose wave is slower and usually larger.
    Find the first sample of each wave.
    Samples 0 to 299 (index, value, bar):
    [300 lines of samples are cut]
    > Level 1. Pick P: type a sample index from 0 to 299, or help.
    new 1
    Samples 0 to 299 (index, value, bar):
    [300 lines of samples are cut]
    > Level 1. Pick P: type a sample index from 0 to 299, or help.
    show 117 125
    Samples 117 to 125 (index, value, bar):
    117    57                          |#####
    118    29                          |##
    119    80                          |#######
    120   100                          |########
    121   179                          |###############
    122   106                          |#########
    123   -97                  ########|
    124  -286  ########################|
    125  -292  ########################|
    > Level 1. Pick P: type a sample index from 0 to 299, or help.
    121
    Your P pick is 121.
    > Pick S: type an index after 121, or move P with p INDEX.
    168
    P: picked 121, true onset 120, 1 late, class 0
    S: picked 168, true onset 164, 4 late, class 2
    To replay or share this trace: new 1
    Totals for 1 trace at level 1:
      P: classes 0-4: 1 0 0 0 0, mean error 1.0
      S: classes 0-4: 0 0 1 0 0, mean error 4.0
    > Type new for another trace, or show to see the true onsets marked.
    quit
    Goodbye.

## Commands

| Type | To |
|-|-|
| `INDEX` | pick the next onset: first P, then S |
| `p INDEX` | pick P, or move your P pick |
| `s INDEX` | pick S, and score both picks |
| `show`, `show FROM TO` | draw the trace again or zoom in, with your picks marked, and the true onsets once it's scored |
| `show clean`, `show clean FROM TO` | once the trace is scored, draw it without its noise, or zoom in on that |
| `new` | start a random trace at your level |
| `new SEED LEVEL`, `new SEED` | start that trace. With no level it's at level 1, whatever yours is |
| `level N`, `level` | set your level and start a random trace at it, or see your level |
| `totals` | see how many picks you have in each class, and your mean error overall and on the last five, for each level that you've scored |
| `help`, `quit` | list the commands, or leave |

After a score, `show clean` draws exactly what the P and S waves together add to each sample, so you
can compare it with `show` and see which wiggles were the waves. It's one drawing, and the next
`show` has the noise again. Until both picks are scored it's refused, for any FROM and TO and on a
replay too, since it would give the onsets away.

A session is one connection, and nothing is saved. The server closes it after 30 minutes of silence.
If you leave so much unread that it can't send for 60 seconds, it cuts you off with no goodbye.

## Scores and totals

Each pick gets a *weight class*, from 0 (tight) to 4 (poor), by how many samples early or late it is.

| Error in samples | 0-1 | 2-3 | 4-6 | 7-12 | 13 or more |
|-|-|-|-|-|-|
| Weight class | 0 | 1 | 2 | 3 | 4 |

Every mean error, in a score and in `totals`, is the exact mean rounded to the nearest tenth, with a
half going up. So 20 errors that add up to 37 show as 1.9, and 20 that add up to 39 as 2.0.

A trace that you've already scored on this connection, with the same seed and level, is a replay.
It's played and graded like any other, but your first score stands in the totals, and the new one
says `Not counted: you have already scored this trace.` A session remembers the latest 10,000 traces
that it counted, over all levels together. Beyond that it goes on, and forgets the one that it counted
first, however lately you replayed it. That trace would then count again.

Totals are for your own practice. Anyone can learn a named seed's onsets on another connection, so
totals aren't fit for grading an exam.

## Levels

You start at level 1, and only `level N` changes that. Levels 2 and 3 are usually noisier, and are
graded by the same bands. A wave's strength is the largest absolute value among the 20 samples that
begin at its onset, divided by the largest before it: among all earlier samples for P, and the 20
just before for S.

| Level | P strength | S strength |
|-|-|-|
| 1 | typically 5 | no set range |
| 2 | 2 to 3 | at least 1.5 |
| 3 | 1.5 to 2 | at least 1.5 |

- Level 1 is usually the clearest, but a wave there can be faint, and once in a while fainter than
  level 3 allows.
- A strength is measured on the trace as `show` draws it, so the peak has noise in it, and P is
  usually smaller in `show clean`. At level 3, the clean P wave is typically 1.3 times the earlier
  noise.
- At any level, a wave's first samples are often within the noise, so it may start before you can
  see it. The first sample that stands out can then be a late pick.

A trace is named by its seed and its level, as in `new 42 3`. The same seed at another level is a
different trace. Onsets, periods and rise times are drawn in the same way at every level, but
separately, so one seed's onsets at two levels agree only by chance.

Each level has its own totals and its own last five, so moving up doesn't make you look worse. A
trace counts in its own level's totals and last five, whatever your level is, and its score shows
that level's totals.

When a trace at your level is counted, and all ten picks in that level's latest five traces are in
class 0 or 1, the score adds `Ready for more? Type level 2.`, or `level 3` from level 2.

## What's proved

The proofs start from a command that has been read, and stop at the samples, picks, onsets and
counts that a reply is written from. How a line becomes a command is only tested. So is how those
numbers become text, including that a drawing shows the right samples and marks. The one exception
is how a mean is rounded and written.

- Until both picks are scored, no reply depends on the stored onsets or seed, or on whether the
  trace is a replay: two sessions that differ only in those say exactly the same things. The samples
  show the waves, of course, and the proof says nothing of how long a reply takes.
- Each random trace's seed is a new draw from the system's 2^63 - 1 choices, and is used once, so
  earlier seeds say nothing about it. That the system's draws can't be predicted is assumed. So is
  that a seed can't be worked out from its samples: there are too many to try, but the generator
  isn't a cryptographic one.
- A connection has one session, which gets each of your commands once. You're sent its greeting and
  each of its replies once and unchanged, and each reply but the one to `quit` ends with the prompt
  for your next step.
- No command but `quit` tells the server to close your connection. The proof doesn't rule out losing
  your session, and its totals, in another way: a broken connection, a timeout, a shutdown, running
  out of memory or a failed run-time check. Nor does it cover a full server, or the goodbyes that
  the server sends unasked.
- A pick's class follows the table above, by its absolute error alone, so a bigger error never gets
  a better class.
- An S pick is scored exactly when it's after your P pick on an unscored trace, and against the
  onsets that the trace was generated with. One at or before your P pick changes nothing.
- A trace depends only on its seed and level, and none makes the generator crash. Its P onset is
  before its S onset, with at least 50 samples before P and 49 after S. The S wave has the longer
  period.
- Every trace that's dealt at level 2 or 3 has its level's strengths. That's checked on every call:
  the generator draws amplitudes and noise again until they pass, and its check is proved to match
  the table above. That it soon finds some that pass is only tested.
- The P onset is the first sample that differs from the trace's noise, and the S onset is the first
  that differs from the noise plus the P wave. At level 1, the noise stays within 180 of zero. It
  isn't proved that you can see an onset: at any level, a wave's first samples may be smaller than
  the noise.
- `show clean` is refused exactly when the trace isn't scored yet, and never changes your trace,
  picks, level or totals. Each value that it's drawn from is exactly your current trace's sample
  minus the noise in that sample.
- But for its prompt, `help` says the same whatever your trace is. It never changes your trace,
  picks, level or totals.
- Picking a trace's two true onsets always scores class 0 for both.
- You start at level 1, and only `level N` changes your level. Both `level N` and a plain `new` deal
  a trace at your level.
- Totals start empty. Each scored trace adds once to its own level's class counts, error sums and
  last five errors, unless it's among the latest 10,000 that were counted. Nothing else changes any
  level's totals.
- Until you've scored more than 10,000 different traces in all, each level's totals count one trace
  for each different seed that you've scored at that level. That different seeds and levels give
  different traces is only tested, on 200 seeds at each level.
- A mean is written as the tenth that's nearest to its exact value, with a half going up, for any
  number of traces. That each mean in a reply is worked out from the right errors is only tested.
- A score invites you to the next level exactly when you're at level 1 or 2, the trace is counted at
  your level, and it's the last of five counted there in a row with every pick in class 0 or 1.

## What's only tested

- A trace stays the same between versions. Every sample and both onsets are pinned for 1,000 seeds
  at each level, from the smallest to the largest.
- In each of 2,000 traces at each level, the samples are larger on average after each onset than
  before it. Added up over many traces, they jump exactly at each onset. S peaks higher than P in
  over 99% of the 2,000 at level 1, and over 98% at the others, but not all.
- What `help` says of P's peak, of level 1 and of P's first samples agrees with 2,000 traces at each
  level.
- Onsets, periods and rise times take the same values at every level, and one seed's onsets at two
  levels seldom agree.
- At each extreme of the waves' shapes, over a tenth of the tries at a hard trace pass. The
  strengths are also worked out from what a player is sent, for 1,001 seeds at each of levels 2 and
  3.
- The text of scores, refusals and totals, including the mean errors, the levels that they name, and
  the `Not counted` and `Ready for more?` lines, agrees with a plain model over generated games.
- The prompt is a reply's only line that begins with `>`.
- Reading commands, the line limit, the words of `help`, and drawing and marking a trace, with its
  noise or without.
- Players don't affect each other, an idle one is closed, and a shutdown says goodbye. A script
  plays the built server with 100 players at once, a line of 8 MB, and sessions of 10,001 traces,
  at one level and across all three, that then replay them all.
- A full server turns newcomers away, and those who are playing keep their places. That's tried with
  generated comings and goings, and by a script that fills the built server.
- A client that stops reading keeps its place for 60 seconds and is then cut off, which frees that
  place and no other.
- The smallest server has the memory for all of its 64 players to go past 10,000 traces. That's too
  slow for the gate, so after `stet build`, run
  `PROGRAM=tmp/main PORT=9000 stet run slow/veterans.stet`.

Outside the generator, arithmetic and indexes that aren't proved safe are checked at run time, where
a failure would end just that connection.
