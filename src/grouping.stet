// Looks up the group that a mark is in.
import ./scan { Sighting }
import ./trail { Group }

// A group's id is its place in `groups`.
pub type Grouping { pub readonly groups: [Group], ids: Map<Sighting, Size> }

// The groups have to hold all of the scans' marks.
pub fn Grouping.new(groups: [Group]) -> Grouping {
  var ids = Map<Sighting, Size>()
  for id, group in groups {
    for seen in group.sightings() { ids[seen] = id }
  }

  Grouping { groups, ids }
}

pub fn Grouping.id_of(self, seen: Sighting) -> Size { @ids[seen] }

pub fn Grouping.group_of(self, seen: Sighting) -> read Group {
  from self

  @groups[@ids[seen]]
}

pub fn Grouping.next_in_group(self, seen: Sighting) -> Sighting? {
  later = @group_of(seen).later
  later.get(later.partition_point(other => other.scan <= seen.scan))
}
