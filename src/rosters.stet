// Which disk each node has. People know a node by its number, which a wipe leaves as it is, and the
// protocol knows it by its disk's id, which a wipe changes.
import ./chains { DiskId }

// The nodes are numbered from 0, in the order that they were added, so n1 is 0.
pub type NodeNumber = Size

pub type Roster {
  pub readonly owners: List<NodeNumber>,     // the node that each disk is or was in, by its id
  pub readonly current_disks: List<DiskId>,  // each node's latest disk, by its number
}
  claim every owner in @owners { owner < @current_disks.size }
  claim every number, disk in @current_disks { disk < @owners.size and @owners[disk] == number }

// True unless the disk's node has since been given another.
pub fn Roster.is_current(self, disk: DiskId) -> Bool {
  @owners.get(disk) is some(owner) and @current_disks[owner] == disk
}

pub fn Roster.new(founders: Size) -> Roster {
  Roster {
    owners: List.filled_by(founders, disk => NodeNumber(disk)),
    current_disks: List.filled_by(founders, number => DiskId(number)),
  }
}

// Adds a node with the next number, and returns its disk.
pub fn Roster.add(edit self) -> DiskId {
  disk = @owners.size
  @owners.push(@current_disks.size)
  @current_disks.push(disk)
  disk
}

// Gives that disk's node a new one in its place.
pub fn Roster.wipe(edit self, disk: DiskId) {
  require @is_current(disk)

  owner = @owners[disk]
  @current_disks[owner] = @owners.size
  @owners.push(owner)
}
