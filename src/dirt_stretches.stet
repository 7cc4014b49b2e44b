// Tells the scans running that show some dirt from the lone marks that come after them.
//
// A lone mark may be the dirt again, or the film's own. So it can join a run, but it has no say in
// where that run starts, and never counts against it.
part of dirt

// Whether a scan between two sightings covers all of these spots.
fn Search.has_gap(self, from: Sighting, to: Sighting, spots: [Sighting]) -> Bool {
  @timeline.scans_from(from, to).any(at => {
    from.scan < at < to.scan and spots.all(spot => @scans[at].covers(spot, @scans, @tolerance))
  })
}

// Splits a run at each scan that lacks it, if that scan covers one of the spots.
fn Search.stretches(self, run: Run, spots: [Sighting]) -> List<Stretch> {
  var done = List<Stretch>(), stretch = Stretch { first: run.first, later: [] }
  for seen in run.later {
    if spots.any(spot => @has_gap(stretch.last(), seen, [spot])) {
      done.push(replace(edit stretch, Stretch { first: seen, later: [] }))
    } else {
      stretch.later.push(seen)
    }
  }

  done + [stretch]
}

// Whether a stretch is in scans running. Those of one negative count as one.
fn Search.is_running(self, stretch: Stretch) -> Bool {
  stretch.later.any(seen => not @scans[seen.scan].is_same_negative(@scans[stretch.first.scan]))
}

fn Search.running_marks(self, run: Run) -> List<Sighting> {
  @stretches(run, [run.first])
    .filter(stretch => @is_running(stretch))
    .flat_map(stretch => stretch.sightings())
}

// The marks that have a stretch to their own strip, after some that are in scans running. Of runs
// that vie for the same marks, any may turn out to be the dirt, so they're judged together.
fn Search.lone_marks(self, runs: [Run], spots: [Sighting]) -> List<Sighting> {
  stretches = runs.flat_map(run => @stretches(run, spots))
  end = stretches.filter(each => @is_running(each)).map(each => each.last().scan).min()
    else return []

  var later = List<Sighting>(), shared = Set<Sighting>()
  for stretch in stretches {
    if stretch.is_on_several_strips(@scans) {
      shared.extend(stretch.sightings())
    } else if stretch.first.scan > end {
      later.extend(stretch.sightings())
    }
  }

  later.filter(seen => not shared.has(seen))
}

// The marks that come near a run, but aren't in it, once a scan after `end` has lacked it. They're
// those on a single strip within twice the tolerance, and one that was too late to join it.
fn Search.lone_marks_beside(self, run: Run, end: Sighting) -> List<Sighting> {
  var near =
    @singles.near(@scans[end.scan].view(), run.first.position(@scans)).map(id => @marks[id])
  if @grouping.next_in_group(run.last()) is some(too_late) { near.push(too_late) }
  near.filter(seen => {
    seen.scan > end.scan
      and crowds(seen, run.first, @scans, @tolerance)
      and @has_gap(end, seen, [run.first])
  })
}
