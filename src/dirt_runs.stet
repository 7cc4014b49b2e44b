// Picks the scanner's dirt out from among marks that may be the film's own.
//
// Their groups won't do for that. A group is measured from its first mark, and if that's an old one
// on the film, dirt that later lands there is cut in two, or weighed along with it. So each mark in
// turn is tried as the first of a run, and one that starts nothing convincing is left behind.
part of dirt

// How many of the strips at the start of a run may be left out for being in the dirt's way.
const longest_false_start = 3

// Dirt on this many scans can be told from an old mark just before it, even on spotless film.
const fewest_settled = 4

type Search {
  scans: [Scan],
  tolerance: u16,
  timeline: read Timeline,
  grouping: read Grouping,
  odds: chance.Odds,
  marks: List<Sighting>,  // in the order of scanning
  starts: List<Size>,     // where each scan's marks start, and where the last one's end
  index: Index,           // of those marks
  singles: Index,         // of those whose group is on a single strip, to twice the tolerance
  blamed: Set<Sighting> = Set(),
}
  claim every seen in @marks { is_real(seen, @scans) }

// A run that starts after another, and leads to that one's mark `met`.
data Rival { run: Run, met: Sighting, is_after_gap: Bool }

// The runs that luck doesn't explain, among the marks of the `doubtful` groups.
fn convincing_runs(
  doubtful: [Group],
  groups: [Group],
  scans: [Scan],
  tolerance: u16,
) -> List<Dirt> {
  proved require every group in doubtful { is_at_one_position(group, scans, tolerance) }
  claim every run in result {
    is_at_one_position(run, scans, tolerance) and spans_strips(run, scans)
  }

  marks = doubtful.flat_map(group => group.sightings()).sorted_by(seen => seen.scan)
  starts: List<Size> =
    List.filled_by(scans.size + 1, at => marks.partition_point(seen => seen.scan < at))
  (timeline, grouping) = (Timeline(scans), Grouping(groups))
  odds = chance.Odds.new(scans, timeline, grouping, tolerance)
  var index = Index(pixels: tolerance)
  var singles = Index(pixels: 2 * tolerance)
  for id, seen in marks {
    (view, at) = (scans[seen.scan].view(), seen.position(scans))
    index.add(view, at, id)
    if not grouping.group_of(seen).is_on_several_strips(scans) { singles.add(view, at, id) }
  }

  var search = Search { scans, tolerance, timeline, grouping, odds, marks, starts, index, singles }
  var runs = List<Run>(), put_off = List<Sighting>()
  var held = Set<Sighting>()  // the marks in scans running of the runs that were put off
  for first in marks {
    invariant every seen in put_off { is_real(seen, scans) }

    run = search.run_from(first) else continue

    // Lone marks don't get to take one of those away while its run waits.
    is_held = held.has(first) and search.running_marks(run).is_empty()
    kept = if is_held { none } else { search.from_true_start(run) }
    if kept?.first != first { put_off.push(first) }
    if kept is some(piece) {
      search.blamed.extend(piece.sightings())
      runs.push(piece)
    } else {
      held.extend(search.running_marks(run))
    }
  }

  // Those get what's left, since they may be older dirt.
  for first in put_off {
    invariant every run in runs { is_run(run, scans, tolerance) and spans_strips(run, scans) }

    run = search.run_from(first) else continue
    search.blamed.extend(run.sightings())
    runs.push(run)
  }

  var found = List<Dirt>()
  for run in runs {
    whole = search.with_rescans(run)
    search.blamed.extend(whole.later)
    found.push(whole)
  }

  found
}

// The run that starts with a mark, if it's convincing.
fn Search.run_from(self, first: Sighting) -> Run? {
  claim if result is some(run) and is_real(first, @scans) {
    is_run(run, @scans, @tolerance) and spans_strips(run, @scans)
  }

  if @blamed.has(first) { return none }
  var run = Run { first, later: [] }
  @follow(edit run)
  while run.is_on_several_strips(@scans) and @is_old_mark(run.last(), run) { _ = run.later.pop() }
  if not run.is_on_several_strips(@scans) or @is_old_mark(first, run) { return none }
  if @is_convincing(run) { run } else { none }
}

// Follows a run on through the scans, until luck could have made its next mark.
fn Search.follow(self, edit run: Run) {
  claim if is_run(old run, @scans, @tolerance) { is_run(run, @scans, @tolerance) }
  claim if spans_strips(old run, @scans) { spans_strips(run, @scans) }

  while @next_mark(run, _ => true) is some(seen) {
    if not @leads_on(run, run.last(), seen) and not @goes_on_in_first_scans(run, seen) { return }
    run.later.push(seen)
  }
}

// One loose mark may just stand in for dirt that the picture hides, so it takes two to end a run.
fn Search.leads_on(self, run: Run, from: Sighting, to: Sighting) -> Bool {
  is_lost = @odds.is_too_loose(run, to) and @odds.is_too_loose(run, from)
  not is_lost and not @odds.could_bridge(run, from, to)
}

// Rescans can't break a run that the first scans around them would keep whole.
fn Search.goes_on_in_first_scans(self, run: Run, next: Sighting) -> Bool {
  if @timeline.is_first_scan(run.last().scan) and @timeline.is_first_scan(next.scan) {
    return false
  }

  from = run.sightings().last_where(seen => @timeline.is_first_scan(seen.scan)) else return false
  to = @next_mark(run, at => @timeline.is_first_scan(at)) else return false
  @leads_on(run, from, to)
}

// A mark that was blamed in one scan of a negative is blamed in its rescans, after any gap, unless
// another run has it.
fn Search.with_rescans(self, take run: Run) -> Run {
  claim if is_run(old run, @scans, @tolerance) { is_run(result, @scans, @tolerance) }
  claim if spans_strips(old run, @scans) { spans_strips(result, @scans) }

  loop {
    takes = Set.of(run.sightings().flat_map(seen => copy @timeline.takes_of(seen.scan)))
    seen = @next_mark(run, at => takes.has(at)) else return run
    run.later.push(seen)
    @follow(edit run)
  }
}

// The nearest mark that can join a run, in the next of the wanted scans that has one.
fn Search.next_mark(self, run: Run, is_wanted: fn(Size) -> Bool) -> Sighting? {
  claim if result is some(seen) {
    is_real(seen, @scans) and can_join(run, seen, @scans, @tolerance)
  }

  cells = @cells_near(run.first)
  var at = run.last().scan
  loop {
    at = @marks[try cells.filter_map(ids => @since(ids, at + 1).first()).min()].scan
    if not is_wanted(at) { continue }

    var nearest: Sighting? = none, reach = half_pixels(@tolerance) + 1
    for ids in cells {
      for id in @since(ids, at) {
        seen = @marks[id]
        if seen.scan > at { break }
        distance = seen.distance(run.first, @scans)
        if distance < reach and @is_free_for(run, seen) { (nearest, reach) = (seen, distance) }
      }
    }

    if nearest is not none { return nearest }
  }
}

// The part of a cell that's in one scan or later.
fn Search.since(self, ids: [Size], at: Size) -> [Size] {
  start = @starts[at]
  ids[ids.partition_point(id => id < start)..]
}

fn Search.is_free_for(self, run: Run, seen: Sighting) -> Bool {
  not @blamed.has(seen)
    and can_join(run, seen, @scans, @tolerance)
    and not @is_other_dirt(seen, run.first)
}

// Whether a mark belongs to dirt that has been seen side by side with another mark's.
fn Search.is_other_dirt(self, seen: Sighting, other: Sighting) -> Bool {
  (groups, id, other_id) = (@grouping.groups, @grouping.id_of(seen), @grouping.id_of(other))
  if id == other_id or @odds.strays.is_coincidence(id) { return false }
  (earlier, later) = (groups[min(id, other_id)], groups[max(id, other_id)])
  if not groups[id].is_on_several_strips(@scans) or not earlier.is_in(later.first.scan) {
    return false
  }

  // If that was just once, before the other mark, it may have been two of the film's own marks.
  later.first.scan >= other.scan
    or (later.later.first() is some(again) and earlier.is_in(again.scan))
}

// Lone marks can add to the evidence of strips running, but can't take it back.
fn Search.is_convincing(self, run: Run) -> Bool {
  shared = @stretches(run, [run.first]).first_where(each => each.is_on_several_strips(@scans))
    else return @has_convincing_core(run, [])
  var head = run, ignored = @lone_marks_beside(run, shared.last())
  if @has_convincing_core(head, ignored) { return true }

  lone = @lone_marks([run], [run.first])
  while lone.has(head.last()) {
    ignored.push(head.later.pop() else panic("a lone mark isn't the first"))
    if @has_convincing_core(head, ignored) { return true }
  }

  false
}

// A run's loosest marks may be the film's own, so it's enough if its closer ones are convincing.
fn Search.has_convincing_core(self, run: Run, ignored: [Sighting]) -> Bool {
  witnesses = @timeline.witnesses(run).filter(seen => not @is_second_chance(seen, run))
  first = witnesses.first() else return false
  var core = Run { first, later: witnesses[1..] }, reach = half_pixels(@tolerance)
  while core.is_on_several_strips(@scans) {
    if not @odds.could_explain(core, ignored) { return true }
    farthest = core.later.map(seen => seen.distance(first, @scans)).max() else 0
    if farthest == 0 { break }
    while reach >= farthest { reach /= 2 }
    core.later.retain(seen => seen.distance(first, @scans) <= reach)
  }

  false
}

// A rescan is no new evidence if its negative had such a mark during the run, or just before it.
fn Search.is_second_chance(self, seen: Sighting, run: Run) -> Bool {
  @forerunners(seen, run).any(earlier => {
    earlier.scan >= run.first.scan or not @odds.could_bridge(run, earlier, run.first)
  })
}

// Whether a rescan's mark is one that the negative had before the dirt came. That's only asked at
// the ends of a run, since between them the dirt is there in any case.
fn Search.is_old_mark(self, seen: Sighting, run: Run) -> Bool {
  forerunners = @forerunners(seen, run)
  from_film = forerunners.map(earlier => @difference(seen, earlier)).min() else return false
  from_film == 0 or run.sightings().all(other => {
    @scans[other.scan].entry.strip == @scans[seen.scan].entry.strip
      or from_film < @difference(seen, other)
  })
}

// The marks that match a sighting in its negative's earlier scans, apart from those in the run.
fn Search.forerunners(self, seen: Sighting, run: Run) -> List<Sighting> {
  var found = List<Sighting>()
  for at in @timeline.takes_of(seen.scan) {
    if at >= seen.scan or run.is_in(at) { continue }
    for mark in @scans[at].marks {
      earlier = Sighting { scan: at, mark }
      if @matches(earlier, seen) { found.push(earlier) }
    }
  }

  found
}

// The distance is tested first, since it's much the quickest way to rule a mark out.
fn Search.matches(self, first: Sighting, seen: Sighting) -> Bool {
  seen.is_within(@tolerance, first, @scans)
    and can_join(Run { first, later: [] }, seen, @scans, @tolerance)
}

// A run, unless it's a false start. Marks from before its scans running may be old ones, so they're
// left out if the rest reach more scans without them, and lose none of those.
fn Search.from_true_start(self, run: Run) -> Run? {
  claim if result is some(rest) and is_run(run, @scans, @tolerance) and spans_strips(run, @scans) {
    is_run(rest, @scans, @tolerance) and spans_strips(rest, @scans)
  }

  if @is_false_start(run) { return none }
  running = @running_marks(run)
  for start in run.later.first_items(longest_false_start) {
    if running.is_empty() or start.scan > running[0].scan { break }
    rest = @run_from(start) else continue
    if rest.sightings().any(seen => not run.is_in(seen.scan))
        and running.all(seen => rest.is_in(seen.scan)) {
      return @from_true_start(rest)
    }
  }

  run
}

// One of the film's own marks can start a convincing run, with part of the dirt that follows it.
// That dirt's own run starts at one of the next few marks, or in the gap before one.
fn Search.is_false_start(self, run: Run) -> Bool {
  var previous = run.first, strips = Set.of([@scans[run.first.scan].entry.strip])
  for seen in run.later {
    if strips.add(@scans[seen.scan].entry.strip) or previous == run.first {
      for start in @leading_to(seen, previous.scan + 1) + [seen] {
        rest = @run_from(start) else continue
        rival = Rival {
          run: rest,
          met: seen,
          is_after_gap: @has_gap(previous, start, [previous, start]),
        }

        if @gives_way(run, rival) { return true }
      }
    }

    if strips.size > longest_false_start { break }
    previous = seen
  }

  false
}

// The marks that a sighting could follow, from one scan on.
fn Search.leading_to(self, seen: Sighting, at: Size) -> List<Sighting> {
  var found = List<Sighting>()
  for ids in @cells_near(seen) {
    for id in @since(ids, at) {
      first = @marks[id]
      if first.scan >= seen.scan { break }
      if @matches(first, seen) { found.push(first) }
    }
  }

  found
}

// Whether a run should leave its marks to a rival. A placed scan is only a gap in dirt whose first
// mark it covers. That's the run's own if it stays, and may be any up to the rival's if it doesn't.
fn Search.gives_way(self, run: Run, rival: Rival) -> Bool {
  if rival.run.sightings().all(seen => run.is_in(seen.scan)) { return false }
  firsts = run.sightings().filter(seen => seen.scan < rival.run.first.scan) + [rival.run.first]
  @is_outdone(run, rival, [run.first]) or @is_outdone(run, rival, firsts)
}

// That's decided as if neither had any lone marks, going by the scans that cover one of the spots.
fn Search.is_outdone(self, whole: Run, rival: Rival, spots: [Sighting]) -> Bool {
  lone = @lone_marks([whole, rival.run], spots)
  (run, rest) = (whole.without(lone), rival.run.without(lone))
  shown = Set.of(run.sightings().map(seen => seen.scan))
  missed = rest.sightings().first_where(seen => not shown.has(seen.scan)) else return false

  // Lone marks can't make a rival, hold a run up against one, or be all that they vie for.
  if lone.has(rest.first) or (rest != rival.run and not @is_convincing(rest)) { return false }
  if run != whole and not @is_convincing(run) { return true }
  if lone.has(rival.met) { return false }
  if rival.is_after_gap { return true }

  // With no gap it may all be dirt that creeps, which loses nothing if it goes on as a new piece.
  if missed.scan > run.last().scan
      and @run_from(missed) is some(next)
      and @is_convincing(next.without(@lone_marks([run, rest, next], spots))) {
    return false
  }

  (size, rest_size) = (run.later.size + 1, rest.later.size + 1)
  end = @stretches(rest, spots)[0].last()
  is_settled = rest_size >= fewest_settled
    or (rest_size >= size
      and @odds.strays.has_had_lookalikes(run.sightings() + rest.sightings(), end))
  is_settled and (rest_size > size or @spread(rest) < @spread(run))
}

fn Search.spread(self, run: Run) -> Int { run.later.sum(seen => @difference(seen, run.first)) }

// How much two marks differ in place and size, as a sum of squares.
fn Search.difference(self, a: Sighting, b: Sighting) -> Int {
  (one, other) = (a.mark.look(), b.mark.look())
  a.distance(b, @scans).pow(2)
    + (one.width - other.width).pow(2)
    + (one.height - other.height).pow(2)
}

fn Search.cells_near(self, seen: Sighting) -> List<[Size]> {
  @index.cells_near(@scans[seen.scan].view(), seen.position(@scans))
}
