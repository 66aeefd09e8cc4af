# Reviews

## 2027-01-07, at 190f54d

**No bug found.**

### What was tried, on the built server
- 40,000 traces at each level, from small and random 63-bit seeds. All had their onsets in range and
  their level's strengths, and a clean drawing that starts at P and differs from the trace by no
  more than noise can. The slowest deal took 5 ms.
- 15,000 rounds against a separate model, with replays, dropped traces, level changes, refused S
  picks and `show clean` before and after the score. Classes, totals, invitations, bars and marks
  all agreed. The 10,000th and 10,001st traces are remembered and forgotten as README.md says.
- Picks at 0 and 299, equal picks, two marks on one sample, the largest seed, signs, Unicode, telnet
  bytes, lines that resemble HTTP, and lines of 256 and 257 bytes with each ending.
- A half-closed connection, a pick cut short, input after `quit`, 20,000 reset connections, a
  shutdown in mid-round, and a restart, after which a seed gave the same trace.
- Three players beside clients that flood, stop reading or never end a line: up to 500 of them, and
  58 on a 16 MB server. None of the three lost their session, and no timed reply took 0.1 s. Nor did
  anyone lose their place when 2,000 newcomers came to a full server.
- Silence, in real time. A pick that was left half typed for 29 minutes was accepted, and silent
  players got their goodbye at 30.
- The time that a deal takes, which the proof leaves out. It says almost nothing of the onsets: over
  4,000 traces at each of levels 1 and 3, the correlation was within 0.07 of zero.

Not tried: working a random seed out from its samples, which README.md assumes can't be done.

### For the owner to decide
README.md or NOTES.md names each of these, so none is counted as a bug.
1. One machine can fill the server. With a limit of 256 open files, one address took all 96 places,
   and its next client was told that the server is full. Two other addresses still got in, by a
   small reserve in the server library. Any line within 30 minutes keeps a place.
2. The first samples of a wave are often within the noise, so class 0 can be a matter of luck. Both
   of P's first two samples were no larger than the earlier noise in 9% of 4,000 traces at level 1,
   and in 64% at level 3. Level 1 has no floor on P's strength either: 5% were under 3, as at the
   harder levels, and `new 730` has 2.0.
3. Totals and the invitation can be earned with no skill, by reading a named seed's onsets on a
   second connection. That matters only if totals are ever used for marks.

One small thing that no page settles: a mean that's exactly halfway may round either way. Over 20
traces, errors that add up to 37 (1.85) and to 39 (1.95) both show `mean error 1.9`.
