# Pick the Onset

This is a game for students of seismology, who need practice at spotting where waves arrive on a
noisy record of ground motion. An earthquake's P (primary) wave reaches a station first, and its
slower, usually larger S (secondary) wave follows. A wave's *onset* is the first sample that it
moves, and your *pick* is the sample where you think that is.

The server sends you a *trace*, which is a synthetic record with both waves buried in noise. You
pick the two onsets, and it then reveals the true ones, grades each pick and keeps running totals,
so that you can watch your picking improve.

## Starting the server

    stet build
    tmp/main --listen 127.0.0.1:9000

It prints `listening on 127.0.0.1:9000`, and runs until you press Ctrl-C. To let other machines
connect, give it an address that they can reach.

The server is meant for a class on a network that it trusts. It has as many places as its memory and
its limit on open files allow. When it's full, it tells a newcomer so, and closes their connection.
It sets no limit of its own for each address, so anyone on that network could take every place.

## Playing a round

In another terminal, connect with any line client:

    nc 127.0.0.1 9000

A random trace of 300 samples arrives at once, with a line for each: its index, its value and a bar.
Every reply but a goodbye ends with a prompt, which is the only line that begins with `>`.

Here's a whole session. You type the line that follows each prompt, and square brackets mark the
lines that are cut. It begins with `new 1`, which asks for the trace whose *seed* is 1, so you'll
see just the same.

    Pick the Onset
    Each trace hides a P onset, and a later S onset whose wave is slower and usually larger.
    Find the first sample of each wave.
    Samples 0 to 299 (index, value, bar):
    [300 lines of samples are cut]
    > Level 1. Pick P: type a sample index from 0 to 299, or help.
    new 1
    Samples 0 to 299 (index, value, bar):
    [300 lines of samples are cut]
    > Level 1. Pick P: type a sample index from 0 to 299, or help.
    show 117 125
    Samples 117 to 125 (index, value, bar):
    117    57                          |#####
    118    29                          |##
    119    80                          |#######
    120   100                          |########
    121   179                          |###############
    122   106                          |#########
    123   -97                  ########|
    124  -286  ########################|
    125  -292  ########################|
    > Level 1. Pick P: type a sample index from 0 to 299, or help.
    121
    Your P pick is 121.
    > Pick S: type an index after 121, or move P with p INDEX.
    168
    P: picked 121, true onset 120, 1 late, class 0
    S: picked 168, true onset 164, 4 late, class 2
    To replay or share this trace: new 1
    Totals for 1 trace at level 1:
      P: classes 0-4: 1 0 0 0 0, mean error 1.0
      S: classes 0-4: 0 0 1 0 0, mean error 4.0
    > Type new for another trace, or show to see the true onsets marked.
    quit
    Goodbye.

## Commands

| Type | To |
|-|-|
| `INDEX` | pick the next onset: first P, then S |
| `p INDEX` | pick P, or move your P pick |
| `s INDEX` | pick S, and score both picks |
| `show`, `show FROM TO` | draw the trace again or zoom in, with your picks marked, and the true onsets once it's scored |
| `show clean`, `show clean FROM TO` | once the trace is scored, draw it without its noise, or zoom in on that |
| `new` | start a random trace at your level |
| `new SEED LEVEL`, `new SEED` | start that trace. With no level it's at level 1, whatever yours is |
| `level N`, `level` | set your level and start a random trace at it, or see your level |
| `totals` | see how many picks you have in each class, and your mean error overall and on the last five, for each level that you've scored |
| `help`, `quit` | list the commands, or leave |

After a score, `show clean` draws exactly what the P and S waves together add to each sample, so you
can compare it with `show` and see which wiggles were the waves. It's one drawing, and the next
`show` has the noise again. Until both picks are scored it's refused, for any FROM and TO and on a
replay too, since it would give the onsets away.

A session is one connection, and nothing is saved. The server closes it after 30 minutes of silence.
If you leave so much unread that it can't send for 60 seconds, it cuts you off with no goodbye.

## Scores and totals

Each pick gets a *weight class*, from 0 (tight) to 4 (poor), by how many samples it's off.

| Error in samples | 0-1 | 2-3 | 4-6 | 7-12 | 13 or more |
|-|-|-|-|-|-|
| Weight class | 0 | 1 | 2 | 3 | 4 |

Every mean error, in a score and in `totals`, is the exact mean rounded to the nearest tenth, with a
half going up. So 20 errors that add up to 37 show as 1.9, and 20 that add up to 39 as 2.0.

A trace that you've already scored on this connection, with the same seed and level, is a replay.
It's played and graded like any other, but your first score stands in the totals, and the new one
says `Not counted: you have already scored this trace.` A session remembers the latest 10,000 traces
that it counted, over all levels together. Beyond that it goes on, and forgets the one that it
counted first, however lately you replayed it. That trace would then count again.

Totals are for your own practice. Anyone can learn a named seed's onsets on another connection, so
totals aren't fit for grading an exam.

## Levels

You start at level 1, and only `level N` changes that. Levels 2 and 3 are usually noisier, and are
graded in the same way. A wave's strength is the largest absolute value among the 20 samples that
begin at its onset, divided by the largest before it: among all earlier samples for P, and the 20
just before for S.

| Level | P strength | S strength |
|-|-|-|
| 1 | typically 5 | no set range |
| 2 | 2 to 3 | at least 1.5 |
| 3 | 1.5 to 2 | at least 1.5 |

- Level 1 is usually the clearest, but a wave there can be faint, and once in a while fainter than
  level 3 allows.
- A strength is measured on the trace as `show` draws it, so the peak has noise in it, and P is
  usually smaller in `show clean`. At level 3, the clean P wave is typically 1.3 times the earlier
  noise.
- At any level, a wave's first samples are often within the noise, so it may start before you can
  see it. The first sample that stands out can then be a late pick.

A trace is named by its seed and its level, as in `new 42 3`. The same seed at another level is a
different trace. Onsets, periods and rise times are drawn in the same way at every level, but
separately, so one seed's onsets at two levels agree only by chance.

Each level has its own totals and its own last five, so moving up doesn't make you look worse. A
trace counts in its own level's totals and last five, whatever your level is, and its score shows
that level's totals.

When a trace at your level is counted, and all ten picks in that level's latest five traces are in
class 0 or 1, the score adds `Ready for more? Type level 2.`, or `level 3` from level 2.

## What you can rely on

What's *proved* holds for every input, and `stet prove` checks it. What's *only tested* has held in
the cases that were tried, which `stet test --scripts` runs. What's *assumed* isn't checked at all.

The proofs start from a command that has been read, and stop at the numbers that a reply is written
from. So reading your line, with its limit on length, is only tested. So is writing the reply,
including its drawing, its marks and the prompt's `>`. The one exception is how a mean is written.

### The onsets stay hidden

**Proved.** Until both picks are scored, no reply depends on the stored onsets or seed, or on
whether the trace is a replay. The samples still show the waves, and the proof doesn't cover how
long a reply takes. `show clean` is refused until then and never after, and `help` is the same for
every trace, apart from its prompt. Each random seed is a new draw from 2^63 - 1 choices, and is
used once.

**Assumed.** Nobody can predict the system's draws, or work out a seed from its samples. There are
too many seeds to try, but the generator isn't a cryptographic one.

### The traces are fair

**Proved.** A trace depends only on its seed and level, and none crashes the generator. P comes
before S, with at least 50 samples before P and 49 after S, and S has the longer period. Each onset
is the first sample that its wave moves, though noise may hide it at any level. Level 1's noise
stays within 180 of zero. The values behind `show clean` are exactly your trace's, less its noise.

The strengths at levels 2 and 3 are checked on every deal: the generator tries again until they
pass, and its check is proved to match the table of strengths.

**Only tested.** The generator soon finds a trace that passes. A trace stays the same between
versions (1,000 seeds at each level), and different seeds and levels give different traces (200 at
each). Onsets, periods and rise times vary as widely at every level, and one seed's onsets at two
levels seldom agree. In 2,000 traces at each level, the samples are larger on average after each
onset, and agree with what `help` says of the levels. S peaks higher than P in over 98% of those, or
99% at level 1, but not in all. Added up over many traces, the samples jump exactly at each onset.

### Your picks are graded as described

**Proved.** A pick's class follows the table of classes, by the size of its error alone, so a bigger
error never gets a better class. An S pick is scored exactly when it's after your P pick on an
unscored trace, and one at or before your P pick changes nothing. Your picks are compared with the
onsets that the trace was made with, so picking those always gets class 0 for both.

### Your totals and your level are right

**Proved.** Totals start empty. A scored trace is added once, to its own level's totals, unless it's
among the latest 10,000 that were counted, and nothing else changes them. So each seed counts
exactly once at each level where you score it, until you've scored more than 10,000 different
traces. A mean is rounded and written as described above, for any number of traces.

You start at level 1, and only `level N` changes that. Both it and a plain `new` deal a trace at
your level, and you're invited to move up exactly when the rule above says. `show clean` and `help`
never change your trace, picks, level or totals.

**Only tested.** Each mean is worked out from the right errors. That, and the text of scores,
refusals and totals, is compared with a plain model over generated games.

### Your session is your own

**Proved.** A connection has one session, which gets each of your commands once. You're sent its
greeting and each reply once and unchanged, and each reply but the one to `quit` ends with the
prompt for your next step. No other command tells the server to close the connection.

You could still lose your session and its totals to a broken connection, a timeout, a shutdown, a
lack of memory or a failed run-time check. Outside the generator, arithmetic and indexes that aren't
proved safe have such checks, and a failure ends just that connection.

**Only tested.** Players don't affect each other. A full server turns newcomers away, and its
players keep their places. A silent player and one who stops reading are closed on time, and the
server says its goodbyes, as it does at a shutdown. The built server handles 100 players at once, a
line of 8 MB and sessions of over 10,000 traces.

The smallest server, of 16 MB, has the memory for all of its 64 players to go past 10,000 traces.
That test is slow, so it's run by hand, after `stet build`:

    PROGRAM=tmp/main PORT=9000 stet run slow/veterans.stet
