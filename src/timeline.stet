// Keeps the order in which scans and rescans went through each view.
//
// Film shifts when it's put back, so a rescan shows the same specks in new places. They mustn't
// count twice, so evidence is taken in rounds. Round 0 has only the first scan of each negative in
// each view. Round 1 adds the second scans, and so on.
import ./scan { Scan, Sighting, View }
import ./trail { Trail }

// A round that's late enough to have every scan.
pub const last_round = 1 << 48

// Scans are given by their place in the order of scanning.
pub type Timeline {
  scans: [Scan],
  takes: Map<(View, Text, Text), List<Size>> = Map(),  // the scans of each negative in each view
  rounds: List<Size> = [],                             // for each scan, where it is among those
  members: Map<View, List<Size>> = Map(),              // the scans of each view
  places: List<Size> = [],                             // for each scan, where it is among those
  strips: Map<View, Set<Text>> = Map(),
}

pub fn Timeline.new(scans: [Scan]) -> Timeline {
  var timeline = Timeline { scans }
  for at, scan in scans {
    edit takes = timeline.takes.get_or_insert(negative_in_view(scan), [])
    timeline.rounds.push(takes.size)
    takes.push(at)
    edit members = timeline.members.get_or_insert(scan.view(), [])
    timeline.places.push(members.size)
    members.push(at)
    timeline.strips.get_or_insert(scan.view(), Set()).add(scan.entry.strip)
  }

  timeline
}

fn negative_in_view(scan: Scan) -> (View, Text, Text) {
  (scan.view(), scan.entry.strip, scan.entry.frame)
}

// The first round that has a scan.
pub fn Timeline.round_of(self, at: Size) -> Size { @rounds[at] }

pub fn Timeline.is_first_scan(self, at: Size) -> Bool { @rounds[at] == 0 }

// All the scans of one scan's negative in its view.
pub fn Timeline.takes_of(self, at: Size) -> [Size] { @takes[negative_in_view(@scans[at])] }

// All the scans in a sighting's view.
pub fn Timeline.scans_beside(self, seen: Sighting) -> [Size] {
  from self

  @members[@scans[seen.scan].view()]
}

// The scans that went through a view from one sighting to another, including both.
pub fn Timeline.scans_from(self, start: Sighting, end: Sighting) -> [Size] {
  from self

  @scans_beside(start)[@places[start.scan]..@places[end.scan] + 1]
}

// The scans that had gone through a view by a sighting, including its own.
pub fn Timeline.scans_until(self, end: Sighting) -> [Size] {
  from self

  @scans_beside(end)[..@places[end.scan] + 1]
}

pub fn Timeline.strip_count(self, view: View) -> Size { @strips[view].size }

// How many strips have a scan among these which is in the round, and passes a test.
pub fn Timeline.strips_among(
  self,
  among: [Size],
  round: Size,
  is_wanted: fn(Size) -> Bool,
) -> Size {
  var strips = Set<Str>()
  for at in among {
    if @rounds[at] <= round and is_wanted(at) { strips.add(@scans[at].entry.strip) }
  }

  strips.size
}

// The sightings that are evidence in a round, which are the first on each negative.
pub fn Timeline.witnesses(self, trail: Trail, round: Size = last_round) -> List<Sighting> {
  var negatives = Set<(Str, Str)>(), witnesses = List<Sighting>()
  for seen in trail.sightings() {
    entry = @scans[seen.scan].entry
    if @rounds[seen.scan] <= round and negatives.add((entry.strip, entry.frame)) {
      witnesses.push(seen)
    }
  }

  witnesses
}

// Whether a trail is on two strips or more in a round.
pub fn Timeline.is_shared(self, trail: Trail, round: Size) -> Bool {
  first = if @rounds[trail.first.scan] <= round {
    trail.first
  } else {
    trail.later.first_where(seen => @rounds[seen.scan] <= round) else return false
  }

  trail.later.any(seen => {
    @rounds[seen.scan] <= round and @scans[seen.scan].entry.strip != @scans[first.scan].entry.strip
  })
}
