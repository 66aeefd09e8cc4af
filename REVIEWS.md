# Reviews

## 2027-01-07, at 190f54d

**No bug found.**

### What was tried, on the built server
- 40,000 traces at each level, from small and random 63-bit seeds. All had their onsets in range and
  their level's strengths, and a clean drawing that starts at P and differs from the trace by no
  more than noise can. The slowest deal took 5 ms.
- 15,000 rounds against a separate model, with replays, dropped traces, level changes, refused S
  picks and `show clean` before and after the score. Classes, totals, invitations, bars and marks
  all agreed. The 10,000th and 10,001st traces are remembered and forgotten as README.md says.
- Picks at 0 and 299, equal picks, two marks on one sample, the largest seed, signs, Unicode, telnet
  bytes, lines that resemble HTTP, and lines of 256 and 257 bytes with each ending.
- A half-closed connection, a pick cut short, input after `quit`, 20,000 reset connections, a
  shutdown in mid-round, and a restart, after which a seed gave the same trace.
- Three players beside clients that flood, stop reading or never end a line: up to 500 of them, and
  58 on a 16 MB server. None of the three lost their session, and no timed reply took 0.1 s. Nor did
  anyone lose their place when 2,000 newcomers came to a full server.
- Silence, in real time. A pick that was left half typed for 29 minutes was accepted, and silent
  players got their goodbye at 30.
- The time that a deal takes, which the proof leaves out. It says almost nothing of the onsets: over
  4,000 traces at each of levels 1 and 3, the correlation was within 0.07 of zero.

Not tried: working a random seed out from its samples, which README.md assumes can't be done.

### For the owner to decide
README.md or NOTES.md names each of these, so none is counted as a bug.
1. One machine can fill the server. With a limit of 256 open files, one address took all 96 places,
   and its next client was told that the server is full. Two other addresses still got in, by a
   small reserve in the server library. Any line within 30 minutes keeps a place.
2. The first samples of a wave are often within the noise, so class 0 can be a matter of luck. Both
   of P's first two samples were no larger than the earlier noise in 9% of 4,000 traces at level 1,
   and in 64% at level 3. Level 1 has no floor on P's strength either: 5% were under 3, as at the
   harder levels, and `new 730` has 2.0.
3. Totals and the invitation can be earned with no skill, by reading a named seed's onsets on a
   second connection. That matters only if totals are ever used for marks.

One small thing that no page settles: a mean that's exactly halfway may round either way. Over 20
traces, errors that add up to 37 (1.85) and to 39 (1.95) both show `mean error 1.9`.

## 2027-01-07, second review, at b1e8b44

**No bug found.** The code is the same as above, so this review looked where that one didn't.

### What was tried, on the built server
- Three earlier versions, built and played beside today's. Samples, onsets and grades agreed for
  3,000 seeds at each of 3fd870b and cc1be6e. At b653eb3, whole replies agreed for 3,000 at each
  level.
- Rule 7 when memory is short, since the server library may then reject a client with an unfinished
  line. Two players sat with half a line typed, while others took every remaining place, scored up
  to 1,001 traces each, flooded the server and stopped reading. In 15 runs at 16 MB and one at 64
  MB, nobody lost their session, and no timed reply took over 0.3 s.
- Input that never pauses, for 20 to 30 s each: 397,000 deals, 60 million blank lines, and one line
  of 94 GB. Each session kept its totals, and the server stayed under 3 MB.
- Late readers, in real time. After `quit` or a half-close, all 2,000 drawings arrived when they
  were read 50 s later. At 75 s the client had been cut off, as NOTES.md says.
- 5,000 players who connect and pick at once, and all get their goodbye at a shutdown. Also Ctrl-C
  with half a line typed, a server that's suspended for 70 s in mid-round, and IPv6.
- 20,000 random seeds over 100 restarts. None came twice, and all 63 bits were evenly used.
- Hints about the onsets, over 50,000 traces at each level. Their correlation with each of the first
  50 samples, and with those samples' peak, was within 0.04 of zero. So was that of P with the
  previous seed's P.
- 1,243 lines of the server's own output, typed back in mid-round, which were all refused. Also
  numbers that would wrap at 2^64, `1_0`, `0x10`, `1e2`, a byte order mark, a bare CR, backspace and
  arrow keys, and `clean` in the wrong place.
- The weakest waves among 200,000 seeds at level 1, and 100,000 at each of the others. See 1 and 2.

### For the owner to decide
No rule is broken by these, so none is counted as a bug.
1. Level 1 has no floor on S's strength, so a rare trace there has a fainter S than level 3 allows.
   26 of the 200,000 were under 1.5. In `new 104356`, S peaks at 427 against 383 just before it,
   which is 1.1. P was under 1.5 just once, in `new 120763`.
2. A strength is measured with the noise in it, so noise can supply much of it. At level 3, the P
   wave that `show clean` draws was typically 1.3 times the earlier noise, and smaller than it in
   0.8% of traces. In `new 28764 3`, P peaks at 268 and the earlier noise at 319. A student who
   compares the drawings may be puzzled by `help`, which says that P is 1.5 to 2 times the noise.
3. Working a random seed out from its samples is still untried, beyond the search for hints above.
   `stet doc random` says never to use this generator for secrets, since its output predicts what
   comes next. A player sees only a few mixed bits of each draw, and I saw no way to use them. It
   matters only if totals are ever used for marks.
