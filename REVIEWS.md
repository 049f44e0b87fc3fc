# Reviews

## 2027-01-06, of cf44399

Two bugs, both at the edge of the ticket "Fill the air promptly when a show ends". No run broke a
safety rule of SPEC.md.

### What was tried
- 50,000 random storms, each followed by a fixed network with some links cut. None had two winners in
  a term, an older term back on air, or a reachable source left off the air.
- 80,000 random endings on a sound network, with handovers, crashes and changes of readiness close by.
- Handovers under loss and delay, the gaps that README.md and NOTES.md name, a day's run with 8,000
  endings, and up to 2,000 studios.
- 300 scenarios with drawn times, against the same times written out and against `--runs 1`.
- Odd input: a byte order mark, CRLF, Unicode names, times and seeds at their limits, bad options,
  a folder for a file, and a full disk for output.

### Bug 1: over 4s of dead air after a show, if its successor stood and failed just before

    studios news music
    length 20s
    at 0s ready news
    at 5s ready music
    at 10s handover news music
    at 10.15s crash music
    at 10.151s unready news
    expect 11.151s..20s on fallback

**Right answer:** the fallback player is on air by 11.151s, as the ticket, README.md ("When a show
ends") and rule 12 of NOTES.md say. As `news` goes unready, it's feeding and the network is sound:
`news` and `fallback` are a majority, and last voted at about 0.1s. No ready studio is running, so
README.md's exception for one doesn't apply.

**What it did:** dead air from 10.111s to 14.317s, and the expectation failed.

There the two vote for `music` a few milliseconds after the show ends. It also happens when nobody
votes for it at all. With these lines in place of the last four, the fallback player is due by 11.290s,
and is on air at 14.406s:

    seed 63
    at 10.08s handover news music
    at 10.18s ready news
    at 10.27s crash music
    at 10.29s unready news

It happens too if `music` goes unready and doesn't crash. In every case seen, the show ended within a
fifth of a timeout of the successor's standing.

### Bug 2: the silence after a show counts as the show, though the transmitter heard the sign-off

    studios news music
    length 20s
    at 0s ready news
    at 8s handover news music
    at 10s delay 900ms 900ms
    at 10s unready news
    at 10s delay 5ms 20ms
    at 10s partition news
    at 10.5s ready music
    expect 10.1s..20s off news
    expect 9s..12s gap 0s

**Right answer:** dead air from 9.906s, the last accepted command, to 10.606s. So the first expectation
holds and the second fails. The sign-off reaches the running transmitter at 10.900s, and the ticket's
"Must hold" and rule 13 of NOTES.md say that the silence is never part of the show once it has heard.

**What it did:** `0.149s to 10.606s news (term 1)`, with no dead air in the log or the rows. Both
verdicts were the wrong way round.

The same goes for a sign-off that arrives after the transmitter's restart. With `at 10s delay 500ms
500ms`, `at 10s unready news`, `at 10.4s crash transmitter` and `at 10.45s restart transmitter`, the
row of `news` runs to 10.400s.

NOTES.md also says that "a sign-off that arrives after the show has left the air changes no row", so
this was a choice. But the ticket has no such exception, and it isn't among the open questions.

### For the owner to decide
All but the last are gaps that README.md or NOTES.md names. Times are at the defaults.

- **A ready studio that backs out after a show ends costs as much as a crash.** With `music` ready,
  `at 10s unready news` and `at 10.55s unready music` leave 3.3s of dead air. If the first studio's
  switch bounces (`unready` at 10s, `ready` at 10.2s, `unready` at 10.3s), it's 4.4s. Read as written,
  the ticket promises one timeout in both. This belongs with the open question in NOTES.md.
- **Light loss often brings back the long wait.** At 1% loss, 169 of 2,000 endings had a gap of over
  1.1s, and the worst was 4.0s.
- **`expect ... gap 0s` can hold over a second of silence.** With `at 10s partition news` and
  `at 10.85s heal`, no command arrives for about a second, and the show is one unbroken row.
- **A station with one studio has no cover for its crash.** The fallback player alone isn't a
  majority, so the air stays dead until the studio is back. SPEC.md allows that.
- **A `#` inside a name starts a comment, with no warning.** `studios studio#1 studio#2` is a station
  with one studio, named `studio`, and `at 0s ready studio#2` readies that one.

One thing is slow, but only far beyond a real station's size. With 2,000 ready studios, of which 100
crash, a run of 20s was stopped after 100s and 870 MB. With 800 it took 18s.
