# fewbits
Rounds lists of probabilities to whole-number shares, and stores each list as one combinatorial index.
