// Tallies the strays, which are the marks that are taken for the film's own.
//
// A group is a stray in each round that has it on just one strip. A group on several strips is a
// stray on each of them if it's a coincidence, which chance.stet decides.
import ./grouping { Grouping }
import ./mark { Look }
import ./scan { Scan, Sighting, View }
import ./timeline { Timeline }
import ./trail { Group }

// One of a strip's own marks, and how many of its frames have it in one place.
pub data Stray { look: Look, frames: Size }

pub type Strays {
  scans: [Scan],
  timeline: read Timeline,
  grouping: read Grouping,
  coincidences: Map<Size, Map<Text, Stray>> = Map(),  // by the group's id, and then by strip
  tallies: Map<View, List<Tally>> = Map(),            // for each round
}

// It starts with none counted.
pub fn Strays.new(scans: [Scan], timeline: Timeline, grouping: Grouping) -> Strays {
  var strays = Strays { scans, timeline, grouping }
  for at, scan in scans {
    strays.tallies.get_or_insert(scan.view(), []).grow_to(timeline.round_of(at) + 1, Tally {})
  }

  strays
}

pub fn Strays.add_group(edit self, id: Size) {
  view = @scans[@grouping.groups[id].first.scan].view()
  for round in 0..@tallies[view].size {
    for strip, stray in @of_group(id, round) { @tallies[view][round].add(strip, stray) }
  }
}

pub fn Strays.add_coincidence(edit self, id: Size) {
  @coincidences[id] = @by_strip(@grouping.groups[id], 0)
  @add_group(id)
}

pub fn Strays.is_coincidence(self, id: Size) -> Bool { @coincidences.has(id) }

pub fn Strays.tally(self, view: View, round: Size) -> read Tally {
  from self

  @tallies[view][round]
}

// A tally of just those of these sightings that were counted as strays.
pub fn Strays.tally_among(self, sightings: [Sighting], round: Size) -> Tally {
  var tally = Tally {}
  for (id, strip) in Set.of(sightings.map(seen => @film_mark(seen))) {
    stray = if @coincidences.get(id) is some(counted) {
      counted.get(strip)
    } else {
      @of_group(id, round).get(strip)
    }

    tally.add(strip, stray else continue)
  }

  tally
}

// The strips on which a group is a stray.
fn Strays.of_group(self, id: Size, round: Size) -> Map<Text, Stray> {
  if @coincidences.get(id) is some(counted) { return counted }
  group = @grouping.groups[id]
  if @timeline.is_shared(group, round) { Map() } else { @by_strip(group, round) }
}

fn Strays.by_strip(self, group: Group, round: Size) -> Map<Text, Stray> {
  look = group.first.mark.look()
  frames = scan.count_by_strip(@timeline.witnesses(group, round), @scans)
  Map.of_pairs(frames.map((strip, count) => (strip, Stray { look, frames: count })))
}

// Sightings that are in one group and on one strip count as one mark of the film's.
fn Strays.film_mark(self, seen: Sighting) -> (Size, Text) {
  (@grouping.id_of(seen), @scans[seen.scan].entry.strip)
}

// Whether the film has had marks of its own that look like the first of these, apart from them, by
// the scan that has `end`.
pub fn Strays.has_had_lookalikes(self, sightings: [Sighting], end: Sighting) -> Bool {
  (look, apart) = (sightings[0].mark.look(), Set.of(sightings.map(seen => @film_mark(seen))))
  @timeline.scans_until(end).any(at => {
    @timeline.is_first_scan(at) and @scans[at].marks.any(mark => {
      seen = Sighting { scan: at, mark }
      mark.look().is_like(look) and @was_stray(seen, end.scan) and not apart.has(@film_mark(seen))
    })
  })
}

// Whether a mark recurs only by luck, or was on no other strip's first scan by the scan `end`.
fn Strays.was_stray(self, seen: Sighting, end: Size) -> Bool {
  (id, strip) = @film_mark(seen)
  @is_coincidence(id) or @grouping.groups[id].sightings().all(other => {
    other.scan > end
      or not @timeline.is_first_scan(other.scan)
      or @scans[other.scan].entry.strip == strip
  })
}

// The strays in one round of one view.
pub type Tally {
  by_strip: Map<Text, Map<Stray, Int>> = Map(),
  holders: Map<Stray, Int> = Map(),  // how many strips have each kind
}

fn Tally.add(edit self, strip: Text, stray: Stray) {
  edit counts = @by_strip.get_or_insert(strip, Map())
  if not counts.has(stray) { @holders.increment(stray) }
  counts.increment(stray)
}

pub fn Tally.count(self, strip: Str, is_wanted: fn(Stray) -> Bool) -> Int {
  if @by_strip.get(strip) is some(counts) { total(counts, is_wanted) } else { 0 }
}

// How many strays of a kind to expect on a strip, apart from the marks that are being `weighed`.
// If it has none, it may just be lucky, so it's given the share of all `strips` that have any.
pub fn Tally.estimate(
  self,
  strip: Str,
  weighed: Tally,
  strips: Size,
  is_wanted: fn(Stray) -> Bool,
) -> F64 {
  here = @count(strip, is_wanted) - weighed.count(strip, is_wanted)
  if here > 0 { return F64(here) }
  var emptied = 0
  for holder, counts in weighed.by_strip {
    emptied += counts.count(
      (stray, count) => is_wanted(stray) and @by_strip[holder][stray] == count
    )
  }

  min(F64(total(@holders, is_wanted) - emptied) / F64(strips), 1.0)
}

fn total(counts: Map<Stray, Int>, is_wanted: fn(Stray) -> Bool) -> Int {
  var sum = 0
  for stray, count in counts {
    if is_wanted(stray) { sum += count }
  }

  sum
}
