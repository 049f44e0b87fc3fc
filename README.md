# On Air Studio Election

A radio station has several studios and a fallback player, which plays recordings when nobody is
live. Only one of them may feed the transmitter. This project has the rules by which they elect that
source, and the transmitter's rules for accepting it. Its command, `onair`, lets an engineer try
those rules on a simulated network that loses messages while machines crash, and read who was on
air.

## A first run

A scenario says what the station has, and what happens to it. This one is scenarios/outage.txt:

    # The news studio is cut off in the middle of its show, and comes back after music has taken over.
    studios news music
    length 30s

    at 0s ready news
    at 5s ready music
    at 10s partition news
    at 15s heal
    at 20s crash music

Build the command, and play the scenario:

    stet build -o tmp/onair
    tmp/onair scenarios/outage.txt

It prints this:

     0.000s  > ready news
     0.122s    news stands for term 1
     0.128s    fallback votes for news in term 1
     0.139s    music votes for news in term 1
     0.141s    news wins term 1
     0.149s  ON AIR: news (term 1)
     5.000s  > ready music
    10.000s  > partition news
    10.975s  DEAD AIR since 9.906s
    11.659s    music stands for term 2
    11.669s    fallback votes for music in term 2
    11.676s    music wins term 2
    11.693s  ON AIR: music (term 2)
    15.000s  > heal
    15.019s    transmitter rejects news: term 1 is older than 2
    15.025s    news stops feeding in term 1
    20.000s  > crash music
    20.000s    music stops feeding in term 2
    20.975s  DEAD AIR since 19.931s
    21.122s    news stands for term 3
    21.139s    fallback votes for news in term 3
    21.152s    news wins term 3
    21.167s  ON AIR: news (term 3)

    Who was on air
     0.000s  to   0.149s  dead air
     0.149s  to   9.906s  news (term 1)
     9.906s  to  11.693s  dead air
    11.693s  to  19.931s  music (term 2)
    19.931s  to  21.167s  dead air
    21.167s  to  30.000s  news (term 3)

    Messages: 2191 sent, 109 lost, 0 repeated (seed 1)

The log comes first, with a `>` before each of the scenario's own actions. Each election is for a
numbered *term*. When news comes back at 15s, it's rejected, since music has won a newer term. *Dead
air* is time in which nothing is playing. Each line of "Who was on air" is called a *row*.

With no file, `onair` reads standard input. `--seed 7` plays the scenario with other random delays
and losses. The command exits with 1 for a mistake in the scenario, 2 for a wrong option or a file
that can't be read, 3 if output was lost, and otherwise 4 if an expectation failed.

## Scenarios

A scenario has one setting or action on each line.

    studios news music     # Required. Earlier studios get the first chance to be elected.
    length 30s             # Required. Times look like 250ms, 1.5s or 1h30m.
    timeout 1s             # Dead air is noticed after this long. It's 1s by default, at least 10ms.
    seed 1                 # This is the default. The same seed gives the same log.
    at 0s ready news
    at 10s crash news

A comment begins with a `#` at the start of a line or after white space. Any other `#` before that
is a mistake, so a name can't have one.

Every station also has the machines `fallback` and `transmitter`. At first all of them are running,
no studio is ready, and each message takes 5ms to 20ms. scenarios/ has more examples.

| After `at TIME` | What happens |
|-|-|
| `ready STUDIO`, `unready STUDIO` | It has a show to play, or it hasn't and stops feeding at once. |
| `handover STUDIO SUCCESSOR` | It ends its show, but feeds until that studio or `fallback` is elected. |
| `crash MACHINE`, `restart MACHINE` | The machine stops, or starts again with only what it had saved. |
| `loss 10%`, `repeat 5%` | That share of messages is lost, or arrives twice. |
| `delay 5ms 200ms` | Each message takes a random time in that range, so they overtake each other. |
| `partition MACHINE...` | These machines are cut off from the rest. |
| `cut FROM TO` | Messages are lost in that one direction. |
| `heal` | All partitions and cuts end. |

A range, such as `10s..12.5s`, includes its start and not its end. Both are whole milliseconds, the
start comes first, and the end is at most `length`. With `at 10s..12.5s crash news`, the seed draws
a whole millisecond evenly from the range, separately for each line, and the log shows the action at
that time. Actions happen in order of time, with ties in the order written.

## Expectations

An expectation is a line such as `expect 1s..9s on news`, which says what should happen. It may go
anywhere in a scenario, and never changes a run.

| After `expect FROM..TO` | It holds if |
|-|-|
| `on SOURCE` | Every row in the range is that source's, in any term. SOURCE is a studio or `fallback`. |
| `off SOURCE` | No row in the range is that source's. |
| `gap TIME` | No gap is longer than TIME. A gap is a stretch of dead air, cut to the range. A show of no length doesn't end it. |

Expectations are judged on the rows of "Who was on air", with times as printed. A row is in a range
if they share some time, or if it has no length and its time is in the range. Each gets a line after
the log:

    line 7: expect 1s..9s on news: held
    line 8: expect 1s..20s gap 1s: FAILED at 9.910s

The time is the start of the first row or gap that breaks it, or FROM if that's later.

## Many seeds

`--runs COUNT`, from 1 to 1,000,000, plays that many consecutive seeds, starting at `--seed` or else
the scenario's. It prints no log, only how each expectation fared. Use it to find a failing seed:

    $ tmp/onair scenarios/takeover.txt --runs 100
    Seeds 1 to 100
    line 10: expect 0s..30s off fallback: held
    line 11: expect 5s..30s gap 4s: FAILED in 3, first with seed 33
      longest gap: median 2.519s, worst 4.241s (seed 67)
    Dead air: median 2.692s, worst 4.399s (seed 67)

Then read that seed's log, which is of the very same run. Its last line says where to look:

    $ tmp/onair scenarios/takeover.txt --seed 33
    ...
    10.752s  > crash news
    10.752s    news stops feeding in term 1
    11.780s  DEAD AIR since 10.719s
    ...
    13.837s  ON AIR: music (term 2)
    14.880s  DEAD AIR since 13.837s
    14.933s  ON AIR: music (term 2)
    ...
    line 11: expect 5s..30s gap 4s: FAILED at 10.719s

"longest gap" takes each run's longest gap in that range, or 0.000s with none. "Dead air" takes the
sum of each run's rows of dead air. The median of an even count is the lower middle value, and the
worst names the lowest seed that has it.

## How the election works

The rest of this page uses these words.

- The studios and the fallback player are the *nodes*. Each has one vote, whether or not it's ready,
  and a *majority* is more than half of them. The transmitter has no vote.
- The winner of a term is a *source*. It *feeds* the transmitter by sending it *commands*, and its
  *show* is on air while they're accepted. It *resumes* if it goes back on air in the same term.
- The *timeout* is how long the transmitter goes without a command before it finds the air dead.
  Every other wait is measured in timeouts too (src/station.stet).
- Each machine acts by itself ten times in a timeout, and each of those is a *beat*.
- A node *polls* when it asks the transmitter what's on air, and says whether it's ready.
- A node *canvasses* when it asks whether it would get the others' votes, and they *endorse* it if
  so. It *stands* when it votes for itself in a new term, and asks for their votes as a *candidate*.
- A node *calls the roll* when it asks who can hear it. A call is *met* if the transmitter and a
  majority answer it.
- A *successor* is the node that a studio names in a handover.

An election follows these rules (src/node.stet, src/node_wait.stet).

1. Each node polls on every beat. The air is *open* to any ready node if it's dead, to a ready
   studio if the fallback player has it, and to a successor.
2. A node that finds the air open waits its turn. That's under one timeout for a studio, three for
   the fallback player, and no time for a successor. It then canvasses, and stands if a majority
   endorses it.
3. Unless it's the successor, the fallback player also calls the roll as it waits
   (src/roll_call.stet). It only stands once every call has been met for three timeouts, or for half
   a timeout if the transmitter hears from no ready studio. If the answers show that messages are
   being lost, hearing from the transmitter and a majority once in each timeout will do.
4. A voter saves its vote before it sends it, and has one vote in a term. For two timeouts after
   that it's *loyal*, and refuses other candidates. It also refuses anyone to whom it can see that
   the air isn't open.
5. The winner sends commands until it hears of a newer term on air.
6. The transmitter accepts a later command from its current source, or a newer term, unless that
   would cut into another studio's show (src/transmitter.stet). Once the air is dead, the fallback
   player has to wait before it resumes (src/resume_wait.stet). It waits a fifth of a timeout, or
   five timeouts if the transmitter hears from a ready studio.
7. A ready studio that has waited a timeout calls the roll too, if the fallback player is waiting to
   fill dead air. While its calls are met, it's *electable*, and the fallback player waits up to
   twelve timeouts for it, before it stands or resumes.

In a crash, a node keeps only its last vote. The transmitter keeps its last command, and the
sign-offs and strikes that the next sections explain.

### When a show ends

A studio that goes `unready` while it feeds *signs off*, which tells the transmitter that its show
is over. That goes too for a studio that's still feeding after a handover that nobody took up. It
repeats the sign-off while it sees its show on air. The air is then dead at once, counted from the
last accepted command, and the transmitter rejects that term for good.

The fallback player is on air within one timeout, where after a crash it takes over four. Until a
timeout after the last command, it needn't wait its turn. It stands once half a timeout of calls
have all been met, if neither it nor the transmitter has heard from a ready studio in as long.

That one timeout applies on a *sound network*, which meets these conditions.

- The fallback player, the transmitter and a majority are running, and none of them has voted or
  restarted in the last two timeouts.
- Nothing is being lost or cut off, or was in the last two timeouts.
- Each message takes at most a fiftieth of a timeout, as it does by default.

A ready studio is still preferred. If one is running as the show ends, or just after, it takes the
air in its turn instead, and the fallback player doesn't play in between. A studio that gets ready
later takes the air from the fallback player as usual.

If the sign-off is late, the next show may begin or the transmitter crash before it arrives. So long
as it does arrive during the run, the row still ends at the last accepted command, and the log has
that DEAD AIR where the show left the air. Going `unready` after a row's end changes no row.

### When a studio keeps failing

The transmitter gives a studio a *strike* for each of these faults (src/probation.stet).

- It isn't heard for a timeout, or doesn't hear the transmitter for one, or restarts.
- Its show goes dead with no sign-off.
- It stands for a term and gives up, and nobody gets on air instead.

With four strikes a studio is *unsteady*, until it has gone sixteen timeouts without a fault. Any
other node is *steady*. An outage on air is two strikes, so it usually takes two outages. A lost
term is forgotten sooner, after twelve timeouts, since it may be only a split vote. It counts as two
strikes while another studio is unsteady. A strike only counts if the transmitter was hearing
another ready source clearly, so an outage of the whole network is nobody's fault.

An unsteady studio doesn't count as ready, though one that's on air stays on. Otherwise it's *passed
over* while a steady source is feeding or could be elected. The air isn't open to it and its
commands are rejected, so it can't stand, resume or take up a handover, and other ready studios call
the roll as in rule 7. The fallback player or a healthy studio therefore has the air within twenty
timeouts of the first dead air that the failing one causes, and keeps it. With no steady source, an
unsteady studio is still better than dead air, and only waits two timeouts in every twelve, to see
if one comes forward.

### When other outages keep coming

Each outage starts the fallback player's wait for the studios again, but that can't go on for ever
(src/vigil.stet). After two outages it's *overdue*, once it has waited twelve timeouts in all, or
has already sat out a wait to resume. It then skips the waits in rules 2, 3 and 7, and resumes in a
fifth of a timeout. It still leaves the studios three timeouts after a vote, or after two tries of
its own.

So the air is filled within twenty timeouts, not counting the first outage, or more than four
timeouts of a later one. The fallback player stays overdue until a studio is on air, or it has been
on air itself for twenty timeouts without a break.

## What's proved

These rules hold for any number of studios, any timing, any crashes and restarts, and any loss,
delay or repeat of messages (src/cluster.stet). They assume that what a machine saves survives its
crash, and that no message is forged or altered, which is proved of the simulated network.

- No term ever has two winners, and no node votes for two candidates in a term.
- Whatever the transmitter carries was voted for by a majority in that term.
- Once the transmitter has accepted a term, it rejects every command from an older one, even after
  its own restart.
- While a studio is on air, no other source can take the air from it, except a successor that its
  last accepted command names. A command names one only from a handover that the studio was given
  while it fed in that term, and until that's called off or replaced.
- Only a show's own studio can sign it off. Once the transmitter has heard a term's sign-off, that
  term isn't on air then or later, even after the transmitter's restart.

Each machine also does its part, one input at a time (src/transmitter_rules.stet,
src/node_rules.stet). That these steps add up to a takeover is only tested, and so are the roll
calls and the rest of the fallback player's path to standing.

- A running transmitter accepts any newer term that doesn't cut in, and each later command of its
  current source, unless that term has signed off, or it's an unsteady studio that's off the air.
  The one other exception is the fallback player's wait to resume. That's over in five timeouts, if
  one of its polls arrives in each timeout and the transmitter stays up. It's twelve while a steady
  studio has said within two timeouts that it's electable, and a fifth of a timeout if its command
  says that it's overdue. When it says so is only tested.
- Unless it says that it's overdue, the fallback player doesn't resume before that wait is over if
  the transmitter has heard from a steady studio that's ready in the last timeout, or electable in
  the last two. A crash makes it forget both.
- An unsteady studio doesn't get on air while the transmitter counts on a steady source, and no
  other node is told that it's passed over. Counting the strikes, and finding that source, are only
  tested.
- A running transmitter answers each poll and command with what's on air. A show stays on air until
  another is accepted, it signs off, the transmitter crashes, or a beat finds no command for a
  timeout.
- A running node endorses a candidate, and votes for it in a newer term, unless it voted for another
  or restarted within two timeouts, or has heard within one that the air isn't open to it.
- A ready studio that has found the air open for a whole timeout canvasses, unless it's passed over,
  loyal to another or giving way to one. It stands when a majority endorses it, and any candidate
  wins when a majority votes for it. The order of turns within that timeout is only tested.
- A beat ends an election, or such a studio's canvass, after a timeout, and no sooner while the node
  is ready and finds the air open.
- No node stands unless it's ready, and has heard within a timeout that the air is open to it.
- A winner sends a command on every beat until it crashes, is made unready, hears of a newer term,
  or goes its first timeout without hearing that it's on air.
- A studio signs off at once if it goes unready while it feeds. Until it crashes or ends another
  show, it does so again on each beat on which it sees that show on air. It sends no other sign-off.
- When a sign-off takes a show off the air, the transmitter's answers say whether it has heard from
  a ready studio in the last half timeout, and since it restarted. They do so until the show would
  have timed out. While its latest answer says yes, the fallback player only stands if it's the
  successor.

The log's ON AIR and DEAD AIR entries, and the rows of "Who was on air", are true to what the
transmitter carried (src/recording.stet, src/draft_log.stet, src/logbook.stet).

- The rows cover the run in order, with no gap or overlap. Each after the first has its entry.
- Every accepted command is in a row of its source and term, and every time that the transmitter
  found nothing playing is in a row of dead air. That includes the moment that a sign-off reaches
  the transmitter, if its show is still on air.
- A show's row begins with a command of its own that was accepted. It ends with the next show's
  first command, its own last, the transmitter's crash or the end of the run.

So a show's row can hide a short silence, as "Limits" explains. That a late sign-off corrects the
row of a show that had ended, and no other, is only tested.

The proof stops before the entries and rows are turned into text. It relies on simulated time never
running backwards, which is checked at run time. No proof says that the program can't panic.

Expectations are judged on those rows, with their times cut to milliseconds (src/judge.stet,
src/survey.stet, src/printout.stet). These proofs stop before the text too.

- An expectation is found to hold exactly when the rows bear it out, and never changes what's
  played.
- With `--runs`, it's found to hold exactly when it does in every run, and otherwise the seed that's
  named is the first that fails.
- A failure is flagged exactly when an expectation fails. Turning that into exit code 4 is only
  tested.
- Given each run's figure, the median, the worst and the worst's seed are as described above.
- A drawn time is a whole millisecond of its range, and actions are sorted by time.

It's only tested that a run then carries out each action at its time, and uses the seed asked for.

## What's only tested

These promises depend on timing. They're tested on scripted scenarios, and on random ones of up to
nine studios, or twenty for a show's end.

- When the source disappears and a majority can still talk, a replacement takes over.
- A ready studio follows that source, and not the fallback player, also when a show ends with
  `unready`.
- With no ready studio, the fallback player follows such a show within a timeout on a sound network.
- A ready studio gets the air at any round trip under a timeout, if nothing is lost.
- A studio that keeps crashing or losing a link leaves the air to the best other source within
  twenty timeouts, and can have it again within twenty of its last fault.
- Recurring outages don't keep the fallback player waiting for a studio that can't take the air.
- A handover leaves no dead air.
- Dead air is noticed within 1.1 timeouts of the last command.
- Every wait scales with the timeout.

The next two are tested on a network that loses nothing, with round trips of up to a fifth of a
timeout.

- After a single outage, the fallback player doesn't go on air if a ready studio can reach the
  transmitter and a majority no later than it can, even if one or two other studios stand first and
  fail.
- With no such studio, it's on air within six timeouts of the majority's return. If the majority
  never left, it only waits its turn, or to resume, the time in rule 6.

At 1% to 10% loss, with a ready studio that can't win or can't feed, the fallback player is tested
to be on air within eleven timeouts of dead air being noticed. With no loss it takes just over
three.

Reading scenarios, the network's rates, the printed text and the log's other entries are also only
tested, as is that a seed repeats its log. So are the evenness of drawn times, the order of ties,
and that writing a drawn time in place of its range gives the same log. For expectations, the time
of a failure, the count of failed runs, each run's longest gap and dead air, and the printed lines
are tested against a model that reads only the printed logs.

`stet prove --thorough` checks the proofs, and `stet test --thorough --scripts` runs the tests. Each
module's tests are beside it, and src/tests/ has those of whole runs, with a file for each subject.

## Limits

### The air can stay dead

- A station with one studio has no cover for its crash, since the fallback player alone is no
  majority.
- `ready` and `unready` are taken as meant, so a show that signs off is no fault, however short. The
  twenty timeouts don't cover a bouncing switch, which can keep the air dead for as long as it
  bounces.
- If every round trip takes longer than the timeout, nobody is elected. So set it well above one.
- Nobody stands in the timeout after the transmitter restarts, and a restarted voter backs nobody
  new for two. Crashes closer together than that can prevent any election.

### A takeover can be slow

- The one timeout after a sign-off doesn't cover a ready studio that goes first. Nor does it cover a
  studio that stood in the last two timeouts and has since failed, such as a successor that crashed
  just before the show ended. If either kind of studio fails, or the network isn't sound, the
  fallback player may need its usual wait of three timeouts or more.
- A winner that's refused for cutting in needs another election if that show then goes.
- A ready studio that can't win, or can't hear the transmitter, still makes the fallback player wait
  five timeouts to resume.
- After a split vote, the earlier studio goes first, which doesn't part two that can't hear each
  other. With links cut at random, about one takeover in 100 took over six timeouts, and the worst
  of 96,000 took about twenty.
- Under loss, the fallback player has no fixed time, since a lost answer to its roll call starts its
  wait again until a second one shows loss. From 1% to 10%, with a ready studio that can't win or
  can't feed, 1% is the slowest rate, and there 99 runs in 100 take under 7.6 timeouts.
- At 50% loss, such a studio may put the fallback player off for tens of timeouts, and at 60%, for a
  hundred or more. At 70%, it's seldom elected at all, with such a studio or without. With three
  studios and one of them down, the median dead air at 60% is about 25 timeouts, or 100 with such a
  studio. At 70% it's over 500, where a studio takes about 20.

### A recurring fault takes time to recognize

- A failing studio can't be told from a recovering one, so a studio that has recovered stays off for
  its sixteen timeouts. One that fails less often than that is trusted each time, and each failure
  costs a gap.
- Until the fourth strike, a slow fault costs a gap each time, which can be three times in all.
  Several failing studios may take their turns one after another.
- Outages over twenty timeouts apart each bring the fallback player's wait back. A healthy studio
  that gets ready among closer ones may have to take the air from the fallback player.

### The fallback player can go first

It can go ahead of a ready studio, which then replaces it, in these cases.

- Loss or long delays keep every studio from being elected while the fallback player waits. That's
  at least three timeouts for an election, and five to resume.
- Loss, or delays that vary by more than a tenth of a timeout, keep a ready studio's polls from the
  transmitter as an outage ends, so that it takes the shorter wait.
- Failed candidates or split votes keep every studio from being elected for twelve timeouts.
- An outage can't be seen: it touches no message, or it lasts under a timeout and either begins
  after the fallback player's last call or follows what looked like loss in the last twenty
  timeouts.
- A show signs off, and for half a timeout neither the fallback player nor the transmitter hears
  from a ready studio.
- The studio is unsteady, or the fallback player is overdue, after more than one outage.
- The fallback player was on air before the outage, and reaches the transmitter well before a
  majority is back.

### A show can be cut short, or hide silence

- A transmitter's restart ends a show, so it can let in a successor that had won before its handover
  was called off.
- A show's row can hide up to 1.1 timeouts of silence, which no `gap` expectation sees. That happens
  if a command is accepted, the transmitter crashes or the run ends before the silence is noticed.
