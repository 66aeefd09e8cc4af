# Pick the Onset

A line-based TCP game for practicing P and S picks on noisy synthetic seismograms. You get a trace,
type the sample at which each wave starts, and see the true onsets, a weight class for each pick and
your running totals.

## Running it

    stet build
    tmp/main --listen 127.0.0.1:9000

Connect with any line client, such as `nc 127.0.0.1 9000`. A trace of 300 samples arrives at once,
with a line for each: its index, its value and a bar. Here's a round after typing `new 1`:

    show 117 125
    Samples 117 to 125 (index, value, bar):
    117    57                          |#####
    118    29                          |##
    119    80                          |#######
    120   100                          |########
    121   179                          |###############
    122   106                          |#########
    123   -97                  ########|
    124  -286  ########################|
    125  -292  ########################|
    > Pick P: type a sample index from 0 to 299, or help.
    121
    Your P pick is 121.
    > Pick S: type an index after 121, or move P with p INDEX.
    168
    P: picked 121, true onset 120, 1 late, class 0
    S: picked 168, true onset 164, 4 late, class 2
    To replay or share this trace: new 1
    Totals for 1 trace:
      P: classes 0-4: 1 0 0 0 0, mean error 1.0
      S: classes 0-4: 0 0 1 0 0, mean error 4.0
    > Type new for another trace, or show to see the true onsets marked.

| Type | To |
|-|-|
| `INDEX` | pick the next onset: first P, then S |
| `p INDEX` | pick P, or move your P pick |
| `s INDEX` | pick S, and score both picks |
| `show`, `show FROM TO` | draw the trace again or zoom in, with your picks marked, and the true onsets once it's scored |
| `new`, `new SEED` | start a random trace, or the one for a seed |
| `totals` | see how many picks you have in each class, and your mean error overall and on the last five |
| `help`, `quit` | list the commands, or leave |

| Error in samples | 0-1 | 2-3 | 4-6 | 7-12 | 13 or more |
|-|-|-|-|-|-|
| Weight class | 0 | 1 | 2 | 3 | 4 |

## What's proved

- Until both picks are scored, no reply depends on the stored onsets or seed: two sessions that
  differ only in those say exactly the same things. The samples show the waves, of course.
- A pick's class follows the table above, by its absolute error alone, so a bigger error never gets
  a better class.
- An S pick is scored exactly when it's after your P pick on an unscored trace, and against the
  onsets that the trace was generated with. One at or before your P pick changes nothing.
- A new trace depends only on its seed. Its P onset is before its S onset, with at least 50 samples
  before P and 49 after S.
- Each scored trace adds once to the class counts and error sums, and nothing else changes them.

## What's only tested

Reading commands, the wording and drawing of replies, the mean errors, that the waves in a trace
stand out from the noise at its onsets, that a seed's trace stays the same between versions, and
handling connections. Arithmetic and indexes that aren't proved safe are checked at run time, where
a failure would end just that connection.
