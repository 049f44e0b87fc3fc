# A planned morning, with no dead air once the first show has begun.
studios news music
length 1m

at 0s ready news
at 15s ready music
at 20s handover news music
at 40s handover music fallback
