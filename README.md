# Pick the Onset

A line-based TCP game for practicing P and S picks on noisy synthetic seismograms.
