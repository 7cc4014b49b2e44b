// Picks the scanner's dirt out from among marks that may be the film's own.
//
// Their groups won't do for that. A group is measured from its first mark, and if that's an old one
// on the film, dirt that later lands there is cut in two, or weighed along with it. So the search
// takes these steps, which are in the same order under "Dirt" in NOTES.md:
//
// 1. Each mark in turn, unless it's been blamed, is tried as the first of a run.
//    a. The run is followed through the later scans (dirt_runs.stet).
//    b. It's dropped if luck could explain it (dirt_evidence.stet).
//    c. It's blamed from its true start, or it waits if that's another run's (dirt_starts.stet).
// 2. The first marks that were left out are tried again, with the marks that are left over.
// 3. Each piece of dirt takes in its negatives' later rescans.
//
// In steps 1b and 1c, lone marks never count against a run. dirt_stretches.stet picks those out.
part of dirt

type Search {
  scans: [Scan],
  tolerance: u16,
  timeline: read Timeline,
  grouping: read Grouping,
  odds: Odds,
  marks: List<Sighting>,  // the ones in doubt, in the order of scanning
  offsets: List<Size>,    // where each scan's marks begin, and where the last one's end
  index: Index,           // of those marks
  singles: Index,         // of those whose group is on a single strip, to twice the tolerance
  blamed: Set<Sighting> = Set(),
}
  claim every seen in @marks { is_real(seen, @scans) }

// The dirt among the marks of the `doubtful` groups. `groups` has all of the marks.
fn search_for_dirt(
  doubtful: [Group],
  groups: [Group],
  scans: [Scan],
  tolerance: u16,
) -> List<Dirt> {
  proved require every group in doubtful { is_at_one_position(group, scans, tolerance) }
  claim every dirt in result {
    is_at_one_position(dirt, scans, tolerance) and spans_strips(dirt, scans)
  }

  (timeline, grouping) = (Timeline(scans), Grouping(groups))
  var search = Search(doubtful, scans, timeline, grouping, tolerance)
  (runs, left_out) = search.blame_from_true_starts()
  leftovers = search.blame_leftovers(left_out)
  search.blame_rescans(runs + leftovers)
}

fn Search.new(
  doubtful: [Group],
  scans: [Scan],
  timeline: Timeline,
  grouping: Grouping,
  tolerance: u16,
) -> Search {
  proved require every group in doubtful { is_at_one_position(group, scans, tolerance) }

  marks = doubtful.flat_map(group => group.sightings()).sorted_by(seen => seen.scan)
  offsets: List<Size> =
    List.filled_by(scans.size + 1, at => marks.partition_point(seen => seen.scan < at))
  var index = Index(pixels: tolerance), singles = Index(pixels: 2 * tolerance)
  for id, seen in marks {
    (view, at) = (scans[seen.scan].view(), seen.position(scans))
    index.add(view, at, id)
    if not grouping.group_of(seen).is_on_several_strips(scans) { singles.add(view, at, id) }
  }

  odds = Odds(scans, timeline, grouping, tolerance)
  Search { scans, tolerance, timeline, grouping, odds, marks, offsets, index, singles }
}

// Step 1. Returns the runs that it blamed, and the first marks that it left out.
fn Search.blame_from_true_starts(edit self) -> (List<Run>, List<Sighting>) {
  claim every run in result.0 {
    is_run(run, @scans, @tolerance) and spans_strips(run, @scans)
  }

  claim every seen in result.1 { is_real(seen, @scans) }

  var runs = List<Run>(), left_out = List<Sighting>()
  var reserved = Set<Sighting>()  // the marks in scans running of the runs that wait for step 2
  for first in @marks {
    run = @run_from(first) else continue
    if @from_true_start(run, reserved) is some(piece) {
      if piece.first != first { left_out.push(first) }
      @blamed.extend(piece.sightings())
      runs.push(piece)
    } else {
      left_out.push(first)
      reserved.extend(@running_marks(run))
    }
  }

  (runs, left_out)
}

// Step 2, the rule "Leftovers": a mark that was left out may be the first of older dirt.
fn Search.blame_leftovers(edit self, left_out: [Sighting]) -> List<Run> {
  proved require every seen in left_out { is_real(seen, @scans) }
  claim every run in result {
    is_run(run, @scans, @tolerance) and spans_strips(run, @scans)
  }

  var runs = List<Run>()
  for first in left_out {
    run = @run_from(first) else continue
    @blamed.extend(run.sightings())
    runs.push(run)
  }

  runs
}

// Step 3. It comes last so that a rescan's mark is only taken if no other run has it.
fn Search.blame_rescans(edit self, runs: [Run]) -> List<Dirt> {
  proved require every run in runs {
    is_run(run, @scans, @tolerance) and spans_strips(run, @scans)
  }

  claim every dirt in result {
    is_run(dirt, @scans, @tolerance) and spans_strips(dirt, @scans)
  }

  var found = List<Dirt>()
  for run in runs {
    dirt = @with_rescans(run)
    @blamed.extend(dirt.later)
    found.push(dirt)
  }

  found
}

// A mark that was blamed in one scan of a negative is blamed in its rescans, after any gap.
fn Search.with_rescans(self, take run: Run) -> Run {
  claim if is_run(old run, @scans, @tolerance) { is_run(result, @scans, @tolerance) }
  claim if spans_strips(old run, @scans) { spans_strips(result, @scans) }

  loop {
    takes = Set.of(run.sightings().flat_map(seen => copy @timeline.takes_of(seen.scan)))
    seen = @next_mark(run, at => takes.has(at)) else return run
    run.later.push(seen)
    @follow(edit run)
  }
}

fn Search.cells_near(self, seen: Sighting) -> List<[Size]> {
  @index.cells_near(@scans[seen.scan].view(), seen.position(@scans))
}

// The part of a cell that's in one scan or later.
fn Search.since(self, ids: [Size], at: Size) -> [Size] {
  start = @offsets[at]
  ids[ids.partition_point(id => id < start)..]
}
