// Estimates whether marks on several strips could share a position by luck.
//
// Old negatives can have hundreds of specks each, and among dozens of strips some of those will
// coincide. The marks that don't recur show how speckled each strip is, and so how many strips it
// takes to be convincing. For clean film, that's two.
//
// The odds are weighed in the timeline's rounds, so second scans are only added for the marks that
// it takes one of those to show.
//
// A placed scan that doesn't cover a mark says nothing by lacking it, so it's passed over. But
// it can still show one, at the very edge of its picture. Those scans then count when they hit and
// not when they miss, and the film's own marks would pass for dirt all along the edges. So such a
// sighting is taken as the pick of all the scans that reach its spot, whenever they were made.
import ./mark { Look, Shape }
import ./scan { Scan, Sighting, View }
import ./timeline { Timeline }
import ./trail { Group, Run }

// A recurrence is put down to luck if luck would make this many like it in its slot.
const expected_by_luck = 0.05

// A longer run has more ways to seem convincing, by its length, its gaps and its scatter. So that
// they don't add up, each strip after the second makes luck this many times as likely.
const ways_to_go_on = 2.0

// Dirt stays put, so marks are a fluke if fewer than one in this many scans between them show them.
const rarest_dirt = 4

// One of a strip's own marks, and how many of its frames have it in one place.
data Stray { look: Look, frames: Size }

// The film's own marks, as far as one round of one view shows them.
type Tally {
  strays: Map<Text, Map<Stray, Int>> = Map(),  // for each strip
  holders: Map<Stray, Int> = Map(),            // how many strips have each kind
}

pub type Odds {
  scans: [Scan],
  tolerance: u16,
  timeline: read Timeline,
  groups: [Group],
  homes: Map<Sighting, Size> = Map(),                 // the group that each mark is in
  coincidences: Map<Size, Map<Text, Stray>> = Map(),  // the strays of each group that's luck
  tallies: Map<View, List<Tally>> = Map(),            // for each round
}

// `groups` has all of the scans' marks, by position.
pub fn Odds.new(scans: [Scan], timeline: Timeline, groups: [Group], tolerance: u16) -> Odds {
  var odds = Odds { scans, tolerance, timeline, groups }
  for at, scan in scans {
    odds.tallies.get_or_insert(scan.view(), []).grow_to(timeline.round_of(at) + 1, Tally {})
  }

  // Among hundreds of strips, most specks coincide with another, and so do most scratches among
  // ten. The film would seem clean if those weren't counted too. Only first scans count, so that
  // rescans don't change the answer.
  var open = List<Size>()
  for id, group in groups {
    for seen in group.sightings() { odds.homes[seen] = id }
    if not timeline.is_shared(group, 0) {
      odds.count_strays(id)
    } else if odds.is_fluke(timeline.witnesses(group, 0), group.first) {
      odds.count_coincidence(id)
    } else {
      open.push(id)
    }
  }

  // Each coincidence that's counted makes the others likelier.
  loop {
    explained = open.filter(id => odds.could_explain_in(0, groups[id], []))
    if explained.is_empty() { return odds }
    for id in explained { odds.count_coincidence(id) }
    open.retain(id => not odds.coincidences.has(id))
  }
}

fn Odds.count_coincidence(edit self, id: Size) {
  @coincidences[id] = @as_strays(@groups[id], 0)
  @count_strays(id)
}

fn Odds.count_strays(edit self, id: Size) {
  view = @scans[@groups[id].first.scan].view()
  for round in 0..@tallies[view].size {
    for strip, stray in @strays_in(id, round) { @tallies[view][round].add(strip, stray) }
  }
}

fn Tally.add(edit self, strip: Text, stray: Stray) {
  edit counts = @strays.get_or_insert(strip, Map())
  if not counts.has(stray) { @holders.increment(stray) }
  counts.increment(stray)
}

// Whether a mark is inside a scan's picture, however little room there is to spare.
fn Odds.reaches(self, at: Size, spot: Sighting) -> Bool { @scans[at].room_around(spot, @scans) > 0 }

// How many of these sightings each strip has, in the order of the first on each.
fn Odds.frames_by_strip(self, witnesses: [Sighting]) -> Map<Text, Int> {
  var frames = Map<Text, Int>()
  for seen in witnesses { frames.increment(@scans[seen.scan].entry.strip) }
  frames
}

// The strips on which a group is taken for one of the film's own marks.
fn Odds.strays_in(self, id: Size, round: Size) -> Map<Text, Stray> {
  if @coincidences.get(id) is some(strays) { return strays }
  if @timeline.is_shared(@groups[id], round) { Map() } else { @as_strays(@groups[id], round) }
}

fn Odds.as_strays(self, group: Group, round: Size) -> Map<Text, Stray> {
  (look, frames) = (group.first.mark.look(), @frames_by_strip(@timeline.witnesses(group, round)))
  Map.of_pairs(frames.map((strip, count) => (strip, Stray { look, frames: count })))
}

// Those of these sightings that were counted as strays. They can't be their own rivals.
fn Odds.strays_among(self, sightings: [Sighting], round: Size) -> Tally {
  var strays = Tally {}
  for (id, strip) in Set.of(sightings.map(seen => @film_mark(seen))) {
    stray = if @coincidences.get(id) is some(counted) {
      counted.get(strip)
    } else {
      @strays_in(id, round).get(strip)
    }

    strays.add(strip, stray else continue)
  }

  strays
}

pub fn Odds.next_in_group(self, seen: Sighting) -> Sighting? {
  later = @groups[@homes[seen]].later
  later.get(later.partition_point(other => other.scan <= seen.scan))
}

pub fn Odds.is_on_one_strip(self, seen: Sighting) -> Bool {
  not @groups[@homes[seen]].is_on_several_strips(@scans)
}

// Sightings that are in one group and on one strip count as one mark of the film's.
fn Odds.film_mark(self, seen: Sighting) -> (Size, Text) {
  (@homes[seen], @scans[seen.scan].entry.strip)
}

// Whether the film has had marks of its own that look like the first of these, apart from them, by
// the scan that has `end`.
pub fn Odds.has_had_lookalikes(self, sightings: [Sighting], end: Sighting) -> Bool {
  (look, own) = (sightings[0].mark.look(), Set.of(sightings.map(seen => @film_mark(seen))))
  @timeline.scans_until(end).any(at => {
    @timeline.is_first_scan(at) and @scans[at].marks.any(mark => {
      seen = Sighting { scan: at, mark }
      mark.look().is_like(look) and @was_stray(seen, end.scan) and not own.has(@film_mark(seen))
    })
  })
}

// Whether a mark recurs only by luck, or was on no other strip's first scan by the scan `end`.
fn Odds.was_stray(self, seen: Sighting, end: Size) -> Bool {
  (id, strip) = @film_mark(seen)
  @coincidences.has(id) or @groups[id].sightings().all(other => {
    other.scan > end
      or not @timeline.is_first_scan(other.scan)
      or @scans[other.scan].entry.strip == strip
  })
}

// Whether a mark belongs to dirt that has been seen side by side with another mark's.
pub fn Odds.is_other_dirt(self, seen: Sighting, other: Sighting) -> Bool {
  (id, other_id) = (@homes[seen], @homes[other])
  if id == other_id or @coincidences.has(id) { return false }
  (earlier, later) = (@groups[min(id, other_id)], @groups[max(id, other_id)])
  if not @groups[id].is_on_several_strips(@scans) or not earlier.is_in(later.first.scan) {
    return false
  }

  // If that was just once, before the other mark, it may have been two of the film's own marks.
  later.first.scan >= other.scan
    or (later.later.first() is some(again) and earlier.is_in(again.scan))
}

// Whether these sightings are too few for the first scans that they're the pick of.
fn Odds.is_fluke(self, witnesses: [Sighting], spot: Sighting) -> Bool {
  (first, last) = (witnesses[0], witnesses[witnesses.size - 1])
  is_at_edge = witnesses.any(seen => not @scans[seen.scan].covers(spot, @scans, @tolerance))
  var span = 0
  for at in if is_at_edge {
    @timeline.scans_beside(first)
  } else {
    @timeline.scans_from(first, last)
  } {
    is_candidate = if is_at_edge {
      @reaches(at, spot)
    } else {
      @scans[at].covers(spot, @scans, @tolerance)
    }

    if @timeline.is_first_scan(at) and is_candidate { span += 1 }
    if span > witnesses.size * rarest_dirt { return true }
  }

  false
}

// Whether a sighting is so far from a run's first that it's no evidence, since its strip is likely
// to have a look-alike that near to any spot.
pub fn Odds.is_too_loose(self, run: Run, seen: Sighting) -> Bool {
  (scan, look) = (@scans[seen.scan], run.first.mark.look())
  others = @tallies[scan.view()][0].count(scan.entry.strip, stray => stray.look.is_like(look)) - 1
  ways_to_go_on * F64(others) >= positions(scan, look.shape, seen.distance(run.first, @scans))
}

// Whether enough strips went by between two sightings for one of them to be a coincidence. A
// split says that the run had gone, and that `to` hadn't come, so a strip has to cover both to
// count.
pub fn Odds.could_bridge(self, run: Run, from: Sighting, to: Sighting) -> Bool {
  passed = @timeline.scans_from(from, to)
  if passed.size - 2 < rarest_dirt { return false }

  (view, look) = (@scans[from.scan].view(), run.first.mark.look())
  (tally, own, strips) =
    (@tallies[view][0], @strays_among([from, to], 0), @timeline.strip_count(view))
  ends = [from.scan, to.scan]
  var per_strip = 0.0, between = Set<Str>()
  for end in ends {
    rivals = tally.rivals(@scans[end].entry.strip, own, strips, stray => stray.look.is_like(look))
    per_strip =
      max(per_strip, rivals / positions(@scans[end], look.shape, from.distance(to, @scans)))
  }

  for at in passed {
    strip = @scans[at].entry.strip
    if @timeline.round_of(at) > @timeline.round_of(to.scan)
        or ends.any(end => @scans[end].entry.strip == strip) {
      continue
    }

    if @scans[at].covers(run.first, @scans, @tolerance)
        and @scans[at].covers(to, @scans, @tolerance) {
      between.add(strip)
    }

    if between.size >= rarest_dirt and F64(between.size) * per_strip >= expected_by_luck {
      return true
    }
  }

  false
}

// The strips that luck could have drawn a run's marks from: `all` for the first, and those that
// `passed` from one end of the run to the other for the rest.
type Pool { all: Size, passed: Size, drawn: Size = 0 }

// Draws one more strip. That multiplies the number of possible runs by the fraction that's
// returned.
fn Pool.draw(edit self) -> (F64, F64) {
  fraction = if @drawn == 0 { (F64(@all), 1.0) } else { (F64(@passed - @drawn), F64(@drawn)) }
  @drawn += 1
  fraction
}

// The strips that cover a mark.
fn Odds.covering_pool(self, spot: Sighting, witnesses: [Sighting], round: Size) -> Pool {
  (first, last) = (witnesses[0], witnesses[witnesses.size - 1])
  view = @scans[first.scan].view()
  all = match view.crop {
    :unplaced(_, _) => @timeline.strip_count(view)
    :placed(_) => @timeline.strips_among(
      @timeline.scans_beside(first),
      round,
      at => @scans[at].covers(spot, @scans, @tolerance),
    )
  }

  passed = @timeline.strips_among(
    @timeline.scans_from(first, last),
    round,
    at => @scans[at].covers(spot, @scans, @tolerance),
  )
  Pool { all, passed }
}

// The strips that a sighting at the very edge of a picture is the pick of.
fn Odds.edge_pool(self, spot: Sighting, witnesses: [Sighting], round: Size) -> Pool {
  at_edge = Set.of(
    witnesses.map(seen => seen.scan).filter(at => not @scans[at].covers(spot, @scans, @tolerance))
  )
  if at_edge.is_empty() { return Pool { all: 0, passed: 0 } }
  strips = @timeline.strips_among(
    @timeline.scans_beside(witnesses[0]),
    round,
    at => @reaches(at, spot) or at_edge.has(at),
  )
  Pool { all: strips, passed: strips }
}

// A run is weighed in each round that shows it on a new negative, once it's on two strips. If
// it's convincing in one round, no later scan takes that back. The `ignored` sightings aren't
// counted among the film's own marks.
pub fn Odds.could_explain(self, run: Run, ignored: [Sighting]) -> Bool {
  rounds = Set.of(@timeline.witnesses(run).map(seen => @timeline.round_of(seen.scan)))
  rounds.all(round => @could_explain_in(round, run, ignored))
}

// Dirt stays put until it's cleaned, so sightings are less convincing the more they scatter, and
// the more strips went through between them without showing it.
fn Odds.could_explain_in(self, round: Size, run: Run, ignored: [Sighting]) -> Bool {
  witnesses = @timeline.witnesses(run, round)
  marked = @frames_by_strip(witnesses)
  if marked.size < 2 { return true }

  (first, spot) = (witnesses[0], run.first)
  (view, look) = (@scans[first.scan].view(), first.mark.look())
  var scatter = 0, scan_of_strip = Map<Str, Size>()  // for each strip, a scan that shows it
  for seen in witnesses {
    scatter = max(scatter, seen.distance(first, @scans))
    strip = @scans[seen.scan].entry.strip
    if @scans[seen.scan].covers(spot, @scans, @tolerance) or not scan_of_strip.has(strip) {
      scan_of_strip[strip] = seen.scan
    }
  }

  var covering = @covering_pool(spot, witnesses, round), edge = @edge_pool(spot, witnesses, round)

  // Any mark of this shape could start such a run, on any strip that covers it. Any of those that
  // passed could then add to it, but only with a mark that looks like it. A mark that's in just a
  // few frames can't pass for one that's in many.
  (tally, strips) = (@tallies[view][round], @timeline.strip_count(view))
  own = @strays_among(witnesses + ignored, round)
  var expected = 1.0
  for done, entry in marked.entry_list() {
    rivals = tally.rivals(entry.key, own, strips, stray => {
      2 * stray.frames > entry.value
        and if done == 0 { stray.look.shape == look.shape } else { stray.look.is_like(look) }
    })

    at = scan_of_strip[entry.key]
    (choices, orders) = if @scans[at].covers(spot, @scans, @tolerance) {
      covering.draw()
    } else {
      edge.draw()
    }

    places = if done == 0 { 1.0 } else { positions(@scans[at], look.shape, scatter) }
    expected *= rivals * choices / orders / places
    if done >= 2 { expected *= ways_to_go_on }
  }

  expected >= expected_by_luck
}

// How many strays of a kind a strip has, apart from `own`, which are the marks being weighed. If it
// has none, it may just be lucky, so it's given the share of all `strips` that have any.
fn Tally.rivals(self, strip: Str, own: Tally, strips: Size, is_rival: fn(Stray) -> Bool) -> F64 {
  here = @count(strip, is_rival) - own.count(strip, is_rival)
  if here > 0 { return F64(here) }
  var emptied = 0
  for holder, counts in own.strays {
    emptied += counts.count((stray, count) => is_rival(stray) and @strays[holder][stray] == count)
  }

  min(F64(total(@holders, is_rival) - emptied) / F64(strips), 1.0)
}

fn Tally.count(self, strip: Str, is_rival: fn(Stray) -> Bool) -> Int {
  if @strays.get(strip) is some(counts) { total(counts, is_rival) } else { 0 }
}

fn total(counts: Map<Stray, Int>, is_rival: fn(Stray) -> Bool) -> Int {
  var sum = 0
  for stray, count in counts {
    if is_rival(stray) { sum += count }
  }

  sum
}

// How many positions a mark of this shape has in a scan, if those within `scatter` half pixels
// count as one. A strip's own marks are spread over its crop, however much of the glass the others
// take.
fn positions(scan: Scan, shape: Shape, scatter: Int) -> F64 {
  step = F64(scatter + 1)
  (columns, rows) = (F64(scan.width) / step, F64(scan.height) / step)
  match shape {
    :speck => columns * rows
    :row_line => rows
    :column_line => columns
  }
}
