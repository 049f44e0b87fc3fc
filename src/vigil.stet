// How the fallback player knows that it has waited for the studios long enough. Each outage starts
// its wait again, so that a studio that's back from one goes first. If the outages keep coming, no
// wait might ever end, so they're all taken together as one vigil, which has a limit.
import ./station { Station }

// What the fallback player finds on a beat.
pub type Situation =
  | studio_on_air
  | on_air
  | waiting(since: Duration)  // Only its wait for the studios, which began then, keeps it off.
  | cut_off                   // Something else does, such as an outage.

pub type Vigil {
  station: Station,
  waited: Duration = 0s,
  outages: Size = 0,
  has_been_on_air: Bool = false,
  has_waited_out: Bool = false,  // It got on air after an outage, so it needn't wait after another.
  wait_began: Duration? = none,  // This is of its latest wait, if it's had one in this vigil.
  let_through_at: Duration = 0s,  // This is the last beat on which it wasn't cut off.
  off_air_at: Duration = 0s,
}

pub fn Vigil.new(station: Station) -> Vigil { Vigil { station } }

// An overdue fallback player no longer waits for the studios. One outage never makes it so.
pub fn Vigil.is_overdue(self) -> Bool {
  @outages >= 2 and (@has_waited_out or @waited >= @station.longest_vigil())
}

pub fn Vigil.beat(edit self, situation: Situation, now: Duration) {
  match situation {
    :studio_on_air => self = Vigil(@station)
    :on_air => @stay_on_air(now)
    :waiting(since) => {
      if @follows_an_outage(since) { @outages += 1 }
      @wait_began = max(since, @wait_began else since)
      @waited += @station.beat()
    }
    // The first outage doesn't count as waiting, and nor does much of a long one.
    :cut_off => if @outages > 0 and now - @let_through_at <= @station.counted_outage() {
      @waited += @station.beat()
    }
  }

  if situation is not :on_air { @off_air_at = now }
  if situation is not :cut_off { @let_through_at = now }
}

fn Vigil.stay_on_air(edit self, now: Duration) {
  if now - @off_air_at >= @station.calm_spell() { self = Vigil(@station) }

  // A lost answer to the roll call looks like an outage, so those of a first wait that ran its
  // course aren't held against the next.
  if not (@has_been_on_air or @is_overdue()) { @outages = 0 }
  @has_been_on_air = true
  if @outages > 0 { @has_waited_out = true }
}

fn Vigil.follows_an_outage(self, wait_began: Duration) -> Bool {
  if @wait_began is some(before) { return wait_began > before }

  // Only an outage takes it off the air to wait. But a very late poll can date that wait from the
  // start of the run, and no outage came before that.
  if @has_been_on_air { return wait_began > 0s }

  // The first wait after a studio's show only follows one if it was slow to begin.
  wait_began - @let_through_at > @station.timeout
}
