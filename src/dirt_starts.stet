// Decides where a run starts. See "Where a run starts" in NOTES.md.
part of dirt

// How many of the strips at the start of a run may be left out for being in the dirt's way.
const longest_false_start = 3

// Dirt on this many scans can be told from an old mark just before it, even on spotless film.
const fewest_settled = 4

// A run that starts after another, and leads to that one's mark `met`.
data Rival { run: Run, met: Sighting, is_after_gap: Bool }

// A run, unless it's a false start. Marks from before its scans running may be old ones, so they're
// left out if the rest reach more scans without them, and lose none of those.
fn Search.from_true_start(self, run: Run) -> Run? {
  claim if result is some(rest) and is_run(run, @scans, @tolerance) and spans_strips(run, @scans) {
    is_run(rest, @scans, @tolerance) and spans_strips(rest, @scans)
  }

  if @is_false_start(run) { return none }
  running = @running_marks(run)
  for start in run.later.first_items(longest_false_start) {
    if running.is_empty() or start.scan > running[0].scan { break }
    rest = @run_from(start) else continue
    if rest.sightings().any(seen => not run.is_in(seen.scan))
        and running.all(seen => rest.is_in(seen.scan)) {
      return @from_true_start(rest)
    }
  }

  run
}

// One of the film's own marks can start a convincing run, with part of the dirt that follows it.
// That dirt's own run starts at one of the next few marks, or in the gap before one.
fn Search.is_false_start(self, run: Run) -> Bool {
  var previous = run.first, strips = Set.of([@scans[run.first.scan].entry.strip])
  for seen in run.later {
    if strips.add(@scans[seen.scan].entry.strip) or previous == run.first {
      for start in @leading_to(seen, previous.scan + 1) + [seen] {
        rest = @run_from(start) else continue
        rival = Rival {
          run: rest,
          met: seen,
          is_after_gap: @has_gap(previous, start, [previous, start]),
        }

        if @gives_way(run, rival) { return true }
      }
    }

    if strips.size > longest_false_start { break }
    previous = seen
  }

  false
}

// The marks that a sighting could follow, from one scan on.
fn Search.leading_to(self, seen: Sighting, at: Size) -> List<Sighting> {
  var found = List<Sighting>()
  for ids in @cells_near(seen) {
    for id in @since(ids, at) {
      first = @marks[id]
      if first.scan >= seen.scan { break }
      if @matches(first, seen) { found.push(first) }
    }
  }

  found
}

// Whether a run should leave its marks to a rival. A placed scan is only a gap in dirt whose first
// mark it covers. That's the run's own if it stays, and may be any up to the rival's if it doesn't.
fn Search.gives_way(self, run: Run, rival: Rival) -> Bool {
  if rival.run.sightings().all(seen => run.is_in(seen.scan)) { return false }
  firsts = run.sightings().filter(seen => seen.scan < rival.run.first.scan) + [rival.run.first]
  @is_outdone(run, rival, [run.first]) or @is_outdone(run, rival, firsts)
}

// That's decided as if neither had any lone marks, going by the scans that cover one of the spots.
fn Search.is_outdone(self, whole: Run, rival: Rival, spots: [Sighting]) -> Bool {
  lone = @lone_marks([whole, rival.run], spots)
  (run, rest) = (whole.without(lone), rival.run.without(lone))
  shown = Set.of(run.sightings().map(seen => seen.scan))
  missed = rest.sightings().first_where(seen => not shown.has(seen.scan)) else return false

  // Lone marks can't make a rival, hold a run up against one, or be all that they vie for.
  if lone.has(rest.first) or (rest != rival.run and not @is_convincing(rest)) { return false }
  if run != whole and not @is_convincing(run) { return true }
  if lone.has(rival.met) { return false }
  if rival.is_after_gap { return true }

  // With no gap it may all be dirt that creeps, which loses nothing if it goes on as a new piece.
  if missed.scan > run.last().scan
      and @run_from(missed) is some(next)
      and @is_convincing(next.without(@lone_marks([run, rest, next], spots))) {
    return false
  }

  (size, rest_size) = (run.later.size + 1, rest.later.size + 1)
  end = @stretches(rest, spots)[0].last()
  is_settled = rest_size >= fewest_settled
    or (rest_size >= size
      and @odds.strays.has_had_lookalikes(run.sightings() + rest.sightings(), end))
  is_settled and (rest_size > size or @spread(rest) < @spread(run))
}

fn Search.spread(self, run: Run) -> Int { run.later.sum(seen => @difference(seen, run.first)) }
