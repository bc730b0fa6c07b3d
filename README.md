# hece

Counts the syllables in each line of a Turkish poem.
