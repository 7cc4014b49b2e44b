// Follows a run from its first mark through the later scans. See "Following a run" in NOTES.md.
part of dirt

// The run that starts with a mark that isn't blamed yet, if it's convincing.
fn Search.run_from(self, first: Sighting) -> Run? {
  claim if result is some(run) and is_real(first, @scans) {
    is_run(run, @scans, @tolerance) and spans_strips(run, @scans)
  }

  if @blamed.has(first) { return none }
  var run = Run { first, later: [] }
  @follow(edit run)
  while run.is_on_several_strips(@scans) and @was_on_the_negative(run.last(), run) {
    _ = run.later.pop()
  }

  if not run.is_on_several_strips(@scans) or @was_on_the_negative(first, run) { return none }
  if @is_convincing(run) { run } else { none }
}

// Follows a run on through the scans, until luck could have made its next mark.
fn Search.follow(self, edit run: Run) {
  claim if is_run(old run, @scans, @tolerance) { is_run(run, @scans, @tolerance) }
  claim if spans_strips(old run, @scans) { spans_strips(run, @scans) }

  while @next_mark(run, _ => true) is some(seen) {
    if not @leads_on(run, run.last(), seen) and not @goes_on_in_first_scans(run, seen) { return }
    run.later.push(seen)
  }
}

// The rules "Loose marks" and "Long gaps". One loose mark may just stand in for dirt that the
// picture hides, so it takes two to end a run.
fn Search.leads_on(self, run: Run, from: Sighting, to: Sighting) -> Bool {
  is_lost = @odds.is_too_loose(run, to) and @odds.is_too_loose(run, from)
  not is_lost and not @odds.could_bridge(run, from, to)
}

// Rescans can't break a run that the first scans around them would keep whole.
fn Search.goes_on_in_first_scans(self, run: Run, next: Sighting) -> Bool {
  if @timeline.is_first_scan(run.last().scan) and @timeline.is_first_scan(next.scan) {
    return false
  }

  from = run.sightings().last_where(seen => @timeline.is_first_scan(seen.scan)) else return false
  to = @next_mark(run, at => @timeline.is_first_scan(at)) else return false
  @leads_on(run, from, to)
}

// The nearest mark that can join a run, in the next of the wanted scans that has one.
fn Search.next_mark(self, run: Run, is_wanted: fn(Size) -> Bool) -> Sighting? {
  claim if result is some(seen) {
    is_real(seen, @scans) and can_join(run, seen, @scans, @tolerance)
  }

  cells = @cells_near(run.first)
  var at = run.last().scan
  loop {
    at = @marks[try cells.filter_map(ids => @since(ids, at + 1).first()).min()].scan
    if not is_wanted(at) { continue }

    var nearest: Sighting? = none, reach = half_pixels(@tolerance) + 1
    for ids in cells {
      for id in @since(ids, at) {
        seen = @marks[id]
        if seen.scan > at { break }
        distance = seen.distance(run.first, @scans)
        if distance < reach and @is_free_for(run, seen) { (nearest, reach) = (seen, distance) }
      }
    }

    if nearest is not none { return nearest }
  }
}

fn Search.is_free_for(self, run: Run, seen: Sighting) -> Bool {
  not @blamed.has(seen)
    and can_join(run, seen, @scans, @tolerance)
    and not @is_other_dirt(seen, run.first)
}

// Whether a mark belongs to dirt that has been seen side by side with another mark's.
fn Search.is_other_dirt(self, seen: Sighting, other: Sighting) -> Bool {
  (groups, id, other_id) = (@grouping.groups, @grouping.id_of(seen), @grouping.id_of(other))
  if id == other_id or @odds.strays.is_coincidence(id) { return false }
  (earlier, later) = (groups[min(id, other_id)], groups[max(id, other_id)])
  if not groups[id].is_on_several_strips(@scans) or not earlier.is_in(later.first.scan) {
    return false
  }

  // If that was just once, before the other mark, it may have been two of the film's own marks.
  later.first.scan >= other.scan
    or (later.later.first() is some(again) and earlier.is_in(again.scan))
}

// Whether a rescan's mark is one that the negative had before the dirt came. That's only asked at
// the ends of a run, since between them the dirt is there in any case.
fn Search.was_on_the_negative(self, seen: Sighting, run: Run) -> Bool {
  forerunners = @forerunners(seen, run)
  from_film = forerunners.map(earlier => @difference(seen, earlier)).min() else return false
  from_film == 0 or run.sightings().all(other => {
    @scans[other.scan].entry.strip == @scans[seen.scan].entry.strip
      or from_film < @difference(seen, other)
  })
}

// The marks that match a sighting in its negative's earlier scans, apart from those in the run.
fn Search.forerunners(self, seen: Sighting, run: Run) -> List<Sighting> {
  var found = List<Sighting>()
  for at in @timeline.takes_of(seen.scan) {
    if at >= seen.scan or run.is_in(at) { continue }
    for mark in @scans[at].marks {
      earlier = Sighting { scan: at, mark }
      if @matches(earlier, seen) { found.push(earlier) }
    }
  }

  found
}

// The distance is tested first, since it's much the quickest way to rule a mark out.
fn Search.matches(self, first: Sighting, seen: Sighting) -> Bool {
  seen.is_within(@tolerance, first, @scans)
    and can_join(Run { first, later: [] }, seen, @scans, @tolerance)
}

// How much two marks differ in place and size, as a sum of squares.
fn Search.difference(self, a: Sighting, b: Sighting) -> Int {
  (one, other) = (a.mark.look(), b.mark.look())
  a.distance(b, @scans).pow(2)
    + (one.width - other.width).pow(2)
    + (one.height - other.height).pow(2)
}
