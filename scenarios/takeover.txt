# News crashes at some moment on a lossy night, and music should follow it. Try it with --runs 100.
studios news music sport
length 30s

at 0s ready news
at 5s ready music
at 5s loss 40%
at 10s..12.5s crash news

expect 0s..30s off fallback
expect 5s..30s gap 4s
