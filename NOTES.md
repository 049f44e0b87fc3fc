# Notes

## Open questions about the spec
- **Does the fallback player vote?** Here it does, as every studio does, ready or not. The
  transmitter doesn't. So a station with two studios has three voters, and survives losing one.
- **Has a source "disappeared" if it loses the other nodes but still reaches the transmitter?** Here
  it hasn't, and it stays on air, since listeners still hear it. One that loses only the transmitter
  has, and is replaced.
- **What if a majority can talk, but none of them has anything to play?** With no ready studio and no
  fallback player among those that reach the transmitter, the air stays dead.
- **Does a studio that becomes ready displace the fallback player?** Here it does, by an election,
  since the fallback is for "when nobody is live". It doesn't displace another studio.

## Rules that must always hold
1. No term ever has two winners, even if a voter crashes and comes back midway through an election.
2. Only one source feeds the transmitter, and a majority voted for it in that term.
3. Once the transmitter has accepted a newer term, it rejects every command from an older one, even
   after its own restart.
4. A studio that returns from an outage doesn't cut into the current show.
5. When the source on air disappears and a majority can still talk, a replacement takes over.
6. A ready studio is preferred to the fallback player.
7. The same scenario and seed always give the same log.
