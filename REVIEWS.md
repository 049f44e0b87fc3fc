# Reviews

## 2027-01-06, of cf44399

Two bugs, both at the edge of the ticket "Fill the air promptly when a show ends". No run broke a
safety rule of SPEC.md.

### What was tried
- 50,000 random storms, each followed by a fixed network with some links cut. None had two winners in
  a term, an older term back on air, or a reachable source left off the air.
- 80,000 random endings on a sound network, with handovers, crashes and changes of readiness close by.
- Handovers under loss and delay, the gaps that README.md and NOTES.md name, a day's run with 8,000
  endings, and up to 2,000 studios.
- 300 scenarios with drawn times, against the same times written out and against `--runs 1`.
- Odd input: a byte order mark, CRLF, Unicode names, times and seeds at their limits, bad options,
  a folder for a file, and a full disk for output.

### Bug 1: over 4s of dead air after a show, if its successor stood and failed just before

    studios news music
    length 20s
    at 0s ready news
    at 5s ready music
    at 10s handover news music
    at 10.15s crash music
    at 10.151s unready news
    expect 11.151s..20s on fallback

**Right answer:** the fallback player is on air by 11.151s, as the ticket, README.md ("When a show
ends") and rule 12 of NOTES.md say. As `news` goes unready, it's feeding and the network is sound:
`news` and `fallback` are a majority, and last voted at about 0.1s. No ready studio is running, so
README.md's exception for one doesn't apply.

**What it did:** dead air from 10.111s to 14.317s, and the expectation failed.

There the two vote for `music` a few milliseconds after the show ends. It also happens when nobody
votes for it at all. With these lines in place of the last four, the fallback player is due by 11.290s,
and is on air at 14.406s:

    seed 63
    at 10.08s handover news music
    at 10.18s ready news
    at 10.27s crash music
    at 10.29s unready news

It happens too if `music` goes unready and doesn't crash. In every case seen, the show ended within a
fifth of a timeout of the successor's standing.

### Bug 2: the silence after a show counts as the show, though the transmitter heard the sign-off

    studios news music
    length 20s
    at 0s ready news
    at 8s handover news music
    at 10s delay 900ms 900ms
    at 10s unready news
    at 10s delay 5ms 20ms
    at 10s partition news
    at 10.5s ready music
    expect 10.1s..20s off news
    expect 9s..12s gap 0s

**Right answer:** dead air from 9.906s, the last accepted command, to 10.606s. So the first expectation
holds and the second fails. The sign-off reaches the running transmitter at 10.900s, and the ticket's
"Must hold" and rule 13 of NOTES.md say that the silence is never part of the show once it has heard.

**What it did:** `0.149s to 10.606s news (term 1)`, with no dead air in the log or the rows. Both
verdicts were the wrong way round.

The same goes for a sign-off that arrives after the transmitter's restart. With `at 10s delay 500ms
500ms`, `at 10s unready news`, `at 10.4s crash transmitter` and `at 10.45s restart transmitter`, the
row of `news` runs to 10.400s.

NOTES.md also says that "a sign-off that arrives after the show has left the air changes no row", so
this was a choice. But the ticket has no such exception, and it isn't among the open questions.

### For the owner to decide
All but the last are gaps that README.md or NOTES.md names. Times are at the defaults.

- **A ready studio that backs out after a show ends costs as much as a crash.** With `music` ready,
  `at 10s unready news` and `at 10.55s unready music` leave 3.3s of dead air. If the first studio's
  switch bounces (`unready` at 10s, `ready` at 10.2s, `unready` at 10.3s), it's 4.4s. Read as written,
  the ticket promises one timeout in both. This belongs with the open question in NOTES.md.
- **Light loss often brings back the long wait.** At 1% loss, 169 of 2,000 endings had a gap of over
  1.1s, and the worst was 4.0s.
- **`expect ... gap 0s` can hold over a second of silence.** With `at 10s partition news` and
  `at 10.85s heal`, no command arrives for about a second, and the show is one unbroken row.
- **A station with one studio has no cover for its crash.** The fallback player alone isn't a
  majority, so the air stays dead until the studio is back. SPEC.md allows that.
- **A `#` inside a name starts a comment, with no warning.** `studios studio#1 studio#2` is a station
  with one studio, named `studio`, and `at 0s ready studio#2` readies that one.

One thing is slow, but only far beyond a real station's size. With 2,000 ready studios, of which 100
crash, a run of 20s was stopped after 100s and 870 MB. With 800 it took 18s.

## 2027-01-06, of c2bbd2b (a second review of the same code)

Three more bugs. In each, a fault that keeps coming back lets a studio that can't feed keep the air
dead for as long as the fault lasts. The two bugs above are still open, and weren't tried again.

### What was tried
- Faults that recur: flapping links, bursts of loss, and a studio or the transmitter in a crash loop.
- 6,868 random storms with no sign-off, against the build before the ticket. All printed the same.
- 10,000 endings with links cut, against that build. Only two stayed dead where it filled the air, and
  in both a cut took away the majority within a second of the ending.
- 10,000 runs of several outages in a row, in none of which the fallback player went ahead of a studio.
- 10,000 chains of handovers, some called off or replaced. None had dead air.
- 3,000 elections of up to 30 studios, at round trips of 0 to 998ms. All ended with a rightful source.
- A log as input, a scenario twice over, keywords as names, and a length of 0s.

The inputs below are shell commands. Each failed on all of seeds 1 to 100. The right answers come from
rule 7 of NOTES.md: "A studio that can't win or can't feed never keeps the fallback player off the air."

### Bug 3: a studio with a flapping link wins every term, and nobody gets on air

`music` reaches the transmitter for 0.1s in every 2s. Every other link is perfect.

    { printf '%s\n' 'studios news music sport' 'length 10m' 'at 0s ready news' 'at 5s ready music' \
        'at 5s cut music transmitter' 'at 10s crash news' 'expect 10s..10m gap 1m'
      seq -f 'at %gs heal' 11 2 599
      seq -f 'at %g.1s cut music transmitter' 11 2 599
    } | tmp/onair

**Right answer:** the fallback player takes over. It, the transmitter and a majority can talk all the
time, so SPEC.md promises a replacement too. README.md has it go first once failed candidates have
kept every studio from being elected for twelve timeouts.

**What it did:** dead air from 9.908s to the end at 600s. `music` won 295 terms and was never on air.
The air also stays dead with a flap every 3s or 4s, or at random 2s to 4s apart, though not every 5s.

With `at 5s ready sport` added, a healthy, ready studio is kept off the air as well, for all 590s. If
`music` isn't ready, `sport` is on air at 11.909s.

### Bug 4: loss in short bursts keeps the fallback player from ever standing

`music` is ready but can't hear the transmitter. The network drops out for 0.2s in every 3s.

    { printf '%s\n' 'studios news music sport' 'length 10m' 'at 0s ready news' 'at 5s ready music' \
        'at 5s cut transmitter music' 'at 10s crash news' 'expect 10s..10m gap 1m'
      seq -f 'at %gs loss 100%%' 12 3 599
      seq -f 'at %g.2s loss 0%%' 12 3 599
    } | tmp/onair

**Right answer:** the fallback player takes over. The bursts lose under 7% of messages, and README.md
gives eleven timeouts for 1% to 10% with such a studio. At an even `loss 8%`, the worst gap of 100
seeds is 5.3s. With the same bursts and `music` not ready, it's on air in under 5s, and stays on.

**What it did:** dead air from 9.905s to the end at 600s, and nobody stood.

### Bug 5: a transmitter that keeps restarting never lets the fallback player resume

`music` is again ready but can't hear the transmitter, which is down for 50ms in every 5s.

    { printf '%s\n' 'studios news music sport' 'length 10m' 'at 4s cut transmitter music' \
        'at 5s ready music' 'expect 10s..10m gap 1m'
      seq -f 'at %gs crash transmitter' 10 5 599
      seq -f 'at %g.05s restart transmitter' 10 5 599
    } | tmp/onair

**Right answer:** the fallback player gets back on air, since the transmitter is up 99% of the time.
README.md does say that such a studio costs five timeouts, and proves that only if the transmitter
stays up, but rule 7 has no such exception. With `music` not ready, each gap is under 0.3s.

**What it did:** dead air from 10.000s to the end at 600s. The log has only the scripted actions in
that time, so nothing tells the engineer that the fallback player's commands are being refused.

### For the owner to decide
- **A flapping studio that's already on air keeps it, while sending next to nothing.** With
  `at 10s partition news`, healed for 0.1s in every 4s from 12s on, `news` resumes for one command each
  time. The rows show dead air for all of the next 590s, and the fallback player never plays. NOTES.md
  lets a source resume if nobody replaced it, but to a listener this is bug 3.
- **A 5ms restart of the transmitter can undo the calling off of a handover.** With `news` on air and
  `music` ready: `at 10s handover news music`, `at 10.1s cut music transmitter`, `at 10.3s ready news`,
  `at 10.6s heal`, `at 10.82s crash transmitter` and `at 10.825s restart transmitter`. `music` is refused
  for cutting in at 10.630s, but takes the air for good at 10.830s, while `news` is still feeding.
  README.md has a crash take a show off the air, so it's allowed. Rule 4 of NOTES.md suggests otherwise.
