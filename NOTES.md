# Notes

## Open questions about the spec
None.

## Rules that must always hold
1. No term ever has two winners, even if a voter crashes and comes back midway through an election.
2. Only one source feeds the transmitter, and a majority voted for it in that term.
3. Once the transmitter has accepted a newer term, it rejects every command from an older one, even
   after its own restart.
4. A studio that returns from an outage doesn't cut into the current show.
5. When the source on air disappears and a majority can still talk, a replacement takes over.
6. A healthy, ready studio is preferred to the fallback player, also after a single outage. When a
   fault recurs, filling the air comes first, but such a studio still takes it from the fallback
   player. So does a faulty one, within twenty timeouts of its fault ending.
7. A studio that can't win or can't keep feeding never keeps another source off the air for over
   twenty timeouts, even if its fault recurs. Once the air is filled, the same recurring fault doesn't
   bring the wait back. This doesn't cover a bouncing `ready` switch, which can keep the air dead for
   as long as it bounces, since a show that signs off is no fault, however short.
8. The same scenario and seed always give the same run, alone or as one of many. Expectations never
   change it, and nor does writing the drawn times in place of their ranges.
9. An expectation is reported as held exactly when "Who was on air" bears it out, in every run played.
10. On a sound network, as README.md defines it, a show that ends with `unready` is followed by the
    fallback player within one timeout, unless a ready studio goes first, or stood in the last two
    timeouts. The fallback player doesn't play in between.
11. Only a studio that goes `unready` while it's feeding signs off. Once the transmitter has heard
    that, however late, "Who was on air" never counts the silence after it as part of the show.

## Other rules that a user would notice

### Taking the air
- A source that loses the other nodes but still reaches the transmitter stays on air. One that loses
  only the transmitter is replaced, but only by a ready node that reaches the transmitter.
- A source that's cut off or whose transmitter restarts resumes in its old term, if nobody replaced
  it and it isn't passed over. A restarted transmitter waits a timeout for it before it reports dead
  air.
- A studio that hears a request for votes from an earlier studio waits two timeouts, and then its
  turn again, before it stands. The fallback player does so for any studio, but waits one timeout.
- Readiness survives a crash, like a switch on the desk, and can be changed while a studio is down.

### Handovers and sign-offs
- A handover has no time limit. The studio is unready from then on, and `ready` calls the handover
  off, if the transmitter hears of that before the successor is on air. A studio that isn't feeding
  ignores a handover.
- After a handover to the fallback player, any other ready studio takes the air from it.
- If a studio goes `unready` during a handover that the transmitter has heard of, its successor still
  needn't wait its turn, until a timeout after the last command. Other studios wait at least half a
  timeout for it.
- If no sign-off arrives, no row is corrected, even if the studio later polls as unready.

### The fallback player's wait
- A studio that only becomes ready or reachable during the fallback player's wait may not go first.
- The wait to resume starts as the fallback player reaches the transmitter, since it needs no
  majority.
- A voter misses the roll call for a timeout after it votes or restarts.
- The roll call takes it as loss when a single answer, from any machine, goes missing twice in twenty
  timeouts, at least two calls apart. So outages of one beat each can look like loss too.
- A missed roll call counts as an outage towards being overdue, whatever caused it, but not once the
  fallback player is first on air. An outage of its own show only counts if a studio is ready.
- A fallback player that crashes forgets that it was overdue.

### Strikes
- A studio gets strikes whether or not it's ready. A bad link is one strike however long it lasts, and
  another if a studio that couldn't hear the transmitter then isn't heard either.
- The transmitter hears a source clearly if seven of a timeout's ten polls arrive, and say that it's
  ready and can hear the transmitter.

### The log
- Dead air is logged when the transmitter notices it or hears a sign-off, and counted from the last
  accepted command.
- Only the first rejected command of each term is logged. A command isn't logged at all if it's a
  repeat, or is rejected because its studio has signed off or is passed over.
- The log says that a studio is passed over as it learns so, if it's ready and the air is otherwise
  open to it.
- The count of lost messages includes those that were cut off, but not those that reach a machine
  that's down.

### Scenarios and options
- An action at or after `length` is a mistake. Crashing a machine that's down, or restarting one
  that's running, does nothing.
- A change to the network doesn't affect messages that are already on their way.
- A drawn time depends only on the seed, its range and how many `at` lines come before it. So fixing
  one line's time leaves the others' alone, but adding an `at` line above them draws them afresh.
- A row of dead air that has no length breaks an `on` expectation, but is no gap.
- The TIME of a `gap` expectation needn't be whole milliseconds, and may be longer than its range.
- A last seed past 64 bits is a wrong option even if the first seed came from the scenario.
