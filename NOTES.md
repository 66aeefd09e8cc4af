# Notes

## Rules that must always hold
1. Nothing that I'm sent gives away a trace's true onsets until both of my picks are scored, on a
   replay too.
2. My weight class depends only on how many samples I was off. A bigger error never gets a better
   class, and one beyond the widest band gets class 4.
3. An S pick at or before my P pick is refused, and costs me nothing.
4. The same seed and level always give me the same trace, in every version.
5. Every trace has a P onset and a later S onset, and I can pick both exactly.
6. Each different trace that I finish counts exactly once, by its first score, in its own level's
   totals and no other's. Nothing else counts. README.md gives the limit on how many traces are
   remembered.
7. No other player can end my session or take my place, even if I haven't typed anything yet.
8. Every trace at level 2 or 3 has its level's strengths, which README.md gives.
9. The clean drawing shows the very waves that are in my trace, sample for sample.
10. Asking for the clean drawing never changes my trace, my picks, my level or my totals.
11. Every mean that I'm shown is the exact mean of the errors that it covers, to the nearest tenth,
    with a half going up.
12. `help` says the same whatever my trace is, and changes nothing.

## Other rules
- An onset is the first sample that its wave moves.
- Onsets, periods and rise times are drawn in the same way at every level, but separately, so one
  seed's onsets at two levels agree only by chance.
- A random trace's seed is shown only with its score, since playing it elsewhere would give the
  onsets away. It has up to 19 digits, so that nobody can find it by trying every seed.
- `new` and `level N` drop an unfinished trace, without counting it or revealing its onsets.
- A replay's `Not counted` line comes after the line with its seed, and before the totals.
- The `Ready for more?` line comes after the totals, on every score that earns it. The latest five
  include traces that I scored at that level while mine was another.
- Traces are forgotten in the order that they were counted, however lately they were replayed.
- An S pick with no P pick, a pick outside the trace and a pick on a scored trace are refused.
- Before the score, `show clean` is refused for every window, even one with no wave in it, since
  which windows were allowed would be a hint. A bad FROM or TO gets its own refusal first.
- A seed is a whole number from 0 to 2^63 - 1.
- A level is read as a number, as a seed is, so `02` is level 2. Any level but 1, 2 or 3 is refused,
  and if the seed is bad too, the refusal is the seed's.
- Commands ignore case and extra spaces, and may end in LF or CR LF. A blank line repeats the prompt.
- A last line with no ending is ignored, since it may be a pick that was cut short.
- A typo, or a line of over 256 bytes, is refused, and the session goes on. But a connection
  whose first line is an HTTP request is closed.
- Replies use LF. Each but a goodbye ends with a prompt, which is the only line that begins with `>`.
- A session is one connection, and nothing is saved. It's closed after 30 minutes of silence.
- A client that leaves so much unread that the server can't send for 60 seconds is cut off, with no
  goodbye.
- A full server tells a newcomer so, and closes their connection. It has as many places as its
  memory and its limit on open files allow.
