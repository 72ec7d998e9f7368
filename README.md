# Finding a passage across editions

An HTTP service on Postgres that finds the volumes holding a passage and its commentaries, even
when editions divide and number the text differently.
