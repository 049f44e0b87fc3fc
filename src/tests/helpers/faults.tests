// Machines that are down and links that are cut.
import random { Rng }
import /src/scenario { Scenario }
import /src/station { Id, Station }
import ./drawn { add_cue }

// What's broken for a while. A cut is one way.
pub data Faults { down: List<Id> = [], cuts: List<(Id, Id)> = [] }

// What can be wrong with one machine.
pub type Fault =
  | down
  | isolated
  | cannot_feed
  | deaf_to_transmitter
  | deaf_to_studios  // It still hears the fallback player.
  | deaf_to_voters

// Each of these keeps a studio off the air, but leaves it a voter for the fallback player.
pub const handicaps: List<Fault> = [:cannot_feed, :deaf_to_transmitter, :deaf_to_studios]

// Each of these keeps a studio off the air, and may take its vote away too.
pub const breakdowns: List<Fault> = [
  :down,
  :isolated,
  :cannot_feed,
  :deaf_to_transmitter,
  :deaf_to_voters,
]

pub fn any_fault(edit rng: Rng, kinds: [Fault]) -> Fault { kinds[rng.below(kinds.size)] }

pub fn Faults.add(edit self, fault: Fault, machine: Id, station: Station) {
  match fault {
    :down => @down.push(machine)
    :isolated => for other in 0..station.machines() {
      if other != machine { @cuts += [(machine, other), (other, machine)] }
    }
    :cannot_feed => @cuts.push((machine, station.transmitter()))
    :deaf_to_transmitter => @cuts.push((station.transmitter(), machine))
    :deaf_to_studios => for studio in 0..station.studios { @cuts.push((studio, machine)) }
    :deaf_to_voters => for voter in 0..station.voters() { @cuts.push((voter, machine)) }
  }
}

fn Faults.can_talk(self, a: Id, b: Id) -> Bool {
  not (@down.has(a) or @down.has(b) or @cuts.has((a, b)) or @cuts.has((b, a)))
}

// Whether the node can reach the transmitter and a majority.
pub fn Faults.lets_through(self, id: Id, station: Station) -> Bool {
  reached = List.filled_by(station.voters(), voter => @can_talk(id, voter))
  @can_talk(id, station.transmitter()) and reached.count(can => can) * 2 > station.voters()
}

// From `at` on, these are the only faults.
pub fn impose(edit scenario: Scenario, at: Duration, faults: Faults) {
  add_cue(edit scenario, at, :network(:heal))
  for (from, to) in faults.cuts { add_cue(edit scenario, at, :network(:cut(from, to))) }
  for id in 0..scenario.station.machines() {
    add_cue(edit scenario, at, if faults.down.has(id) { :crash(id) } else { :restart(id) })
  }
}
