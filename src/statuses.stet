// The states that a simulated node can be in, and the events that change them.

// A node that's cut off has lost its link to the coordinator alone, so it's removed while others
// can still reach it. One that `is_up` takes steps, whether or not it has that link.
pub table Status      | text: Str             | is_up: Bool | has_disk: Bool {
  running             | "running"             | true        | true
  cut_off             | "cut off"             | true        | true
  crashed             | "crashed"             | false       | true
  crashed_and_cut_off | "crashed and cut off" | false       | true
  destroyed           | "destroyed"           | false       | false
  retired             | "retired"             | false       | false
}

pub type Event = crash | restart | cut | reconnect | destroy | wipe

// Returns none if that can't happen to such a node.
pub table status_after(event: Event, status: Status) -> Status? {
  _          | :destroyed           => none
  _          | :retired             => :retired
  :destroy   | _                    => :destroyed
  :wipe      | _                    => status
  :crash     | :running             => :crashed
  :crash     | :cut_off             => :crashed_and_cut_off
  :restart   | :crashed             => :running
  :restart   | :crashed_and_cut_off => :cut_off
  :cut       | :running             => :cut_off
  :cut       | :crashed             => :crashed_and_cut_off
  :reconnect | :cut_off             => :running
  :reconnect | :crashed_and_cut_off => :crashed
  _          | _                    => none
}
