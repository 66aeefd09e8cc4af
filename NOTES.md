# Notes

## Rules that must always hold
1. Nothing that I'm sent gives away a trace's true onsets until both of my picks are scored, on a
   replay too. `help` says the same whatever my trace is.
2. My weight class depends only on how many samples I was off. A bigger error never gets a better
   class, and one beyond the widest band gets class 4.
3. An S pick at or before my P pick is refused, and costs me nothing.
4. The same seed and level always give me the same trace, in every version.
5. Every trace has a P onset and a later S onset, and I can pick both exactly. At level 2 or 3, it
   also has its level's strengths, which README.md gives.
6. Each different trace that I finish counts exactly once, by its first score, in its own level's
   totals and no other's. Nothing else counts. README.md gives the limit on how many traces are
   remembered.
7. No other player can end my session or take my place, even if I haven't typed anything yet.
8. The clean drawing shows the very waves that are in my trace, sample for sample.
9. Asking for `help` or the clean drawing changes nothing: not my trace, my picks, my level or my
   totals.
10. Every mean that I'm shown is the exact mean of the errors that it covers, to the nearest tenth,
    with a half going up.

## Other rules
- A seed is a whole number from 0 to 2^63 - 1, and a level is 1, 2 or 3. Both are read as numbers,
  so `02` is level 2. Anything else is refused, and if both are bad, the refusal is the seed's.
- A random trace's seed is shown only with its score, since playing it elsewhere would give the
  onsets away.
- `new` and `level N` drop an unfinished trace, without counting it or revealing its onsets.
- In a score, a `Not counted` line comes between the seed and the totals, and a `Ready for more?`
  line comes after the totals.
- An S pick with no P pick, a pick outside the trace and a pick on a scored trace are refused.
- In `show clean`, a bad FROM or TO gets its own refusal, even before the score.
- Commands ignore case and extra spaces, and may end in LF or CR LF. Replies use LF.
- A blank line repeats the prompt.
- A last line with no ending is ignored, since it may be a pick that was cut short.
- A typo, or a line of over 256 bytes, is refused, and the session goes on. But a connection
  whose first line is an HTTP request is closed.
