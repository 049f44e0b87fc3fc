# The news studio is cut off in the middle of its show, and comes back after music has taken over.
studios news music
length 30s

at 0s ready news
at 5s ready music
at 10s partition news
at 15s heal
at 20s crash music
