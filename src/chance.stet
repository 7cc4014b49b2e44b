// Estimates whether marks on several strips could share a position by luck.
//
// Old negatives can have hundreds of specks each, and among dozens of strips some of those will
// coincide. The film's strays show how speckled each strip is, and so how many strips it takes to
// be convincing. For clean film, that's two.
//
// The odds are weighed in the timeline's rounds, so second scans are only added for the marks that
// it takes one of those to show.
//
// A placed scan that doesn't cover a mark says nothing by lacking it, so it's passed over. But
// it can still show one, at the very edge of its picture. Those scans then count when they hit and
// not when they miss, and the film's own marks would pass for dirt all along the edges. So such a
// sighting is taken as the pick of all the scans that reach its spot, whenever they were made.
import ./grouping { Grouping }
import ./mark { Shape }
import ./scan { Scan, Sighting }
import ./strays { Strays }
import ./timeline { Timeline }
import ./trail { Run, Trail }

// A recurrence is put down to luck if luck would make this many like it in its slot.
const expected_by_luck = 0.05

// A longer run has more ways to seem convincing, by its length, its gaps and its scatter. So that
// they don't add up, each strip after the second makes luck this many times as likely.
const ways_to_go_on = 2.0

// Dirt stays put, so marks are a fluke if fewer than one in this many scans between them show them.
const rarest_dirt = 4

pub type Odds {
  scans: [Scan],
  tolerance: u16,
  timeline: read Timeline,
  pub readonly strays: Strays,
}

// Decides which groups are the film's own, since runs are weighed against those.
pub fn Odds.new(scans: [Scan], timeline: Timeline, grouping: Grouping, tolerance: u16) -> Odds {
  var odds = Odds { scans, tolerance, timeline, strays: Strays(scans, timeline, grouping) }

  // Among hundreds of strips, most specks coincide with another, and so do most scratches among
  // ten. The film would seem clean if those weren't counted too. Only first scans count, so that
  // rescans don't change the answer.
  var open = List<Size>()
  for id, group in grouping.groups {
    if not timeline.is_shared(group, 0) {
      odds.strays.add_group(id)
    } else if odds.is_fluke(timeline.witnesses(group, 0), group.first) {
      odds.strays.add_coincidence(id)
    } else {
      open.push(id)
    }
  }

  // Each coincidence that's counted makes the others likelier.
  loop {
    explained = open.filter(id => odds.could_explain_in(0, grouping.groups[id], []))
    if explained.is_empty() { return odds }
    for id in explained { odds.strays.add_coincidence(id) }
    open.retain(id => not odds.strays.is_coincidence(id))
  }
}

// Whether a mark is inside a scan's picture, however little room there is to spare.
fn Odds.reaches(self, at: Size, spot: Sighting) -> Bool { @scans[at].room_around(spot, @scans) > 0 }

// Whether these sightings are too few for the first scans that they're the pick of.
fn Odds.is_fluke(self, witnesses: [Sighting], spot: Sighting) -> Bool {
  (first, last) = (witnesses[0], witnesses[witnesses.size - 1])
  most = witnesses.size * rarest_dirt
  if witnesses.all(seen => @scans[seen.scan].covers(spot, @scans, @tolerance)) {
    passed = @timeline.scans_from(first, last)
    @has_more_first_scans(most, passed, at => @scans[at].covers(spot, @scans, @tolerance))
  } else {
    @has_more_first_scans(most, @timeline.scans_beside(first), at => @reaches(at, spot))
  }
}

// Whether more than `most` of these are first scans that pass a test.
fn Odds.has_more_first_scans(self, most: Int, among: [Size], is_wanted: fn(Size) -> Bool) -> Bool {
  var count = 0
  for at in among {
    if @timeline.is_first_scan(at) and is_wanted(at) { count += 1 }
    if count > most { return true }
  }

  false
}

// Whether a sighting is so far from a run's first that it's no evidence, since its strip is likely
// to have a look-alike that near to any spot.
pub fn Odds.is_too_loose(self, run: Run, seen: Sighting) -> Bool {
  (scan, look) = (@scans[seen.scan], run.first.mark.look())
  tally = @strays.tally(scan.view(), 0)
  others = tally.count(scan.entry.strip, stray => stray.look.is_like(look)) - 1
  ways_to_go_on * F64(others) >= positions(scan, look.shape, seen.distance(run.first, @scans))
}

// Whether enough strips went by between two sightings for one of them to be a coincidence. A
// split says that the run had gone, and that `to` hadn't come, so a strip has to cover both to
// count.
pub fn Odds.could_bridge(self, run: Run, from: Sighting, to: Sighting) -> Bool {
  passed = @timeline.scans_from(from, to)
  if passed.size - 2 < rarest_dirt { return false }

  (view, look) = (@scans[from.scan].view(), run.first.mark.look())
  (tally, strips) = (@strays.tally(view, 0), @timeline.strip_count(view))
  weighed = @strays.tally_among([from, to], 0)
  ends = [from.scan, to.scan]
  var per_strip = 0.0, between = Set<Str>()
  for end in ends {
    scan = @scans[end]
    others = tally.estimate(scan.entry.strip, weighed, strips, stray => stray.look.is_like(look))
    per_strip = max(per_strip, others / positions(scan, look.shape, from.distance(to, @scans)))
  }

  for at in passed {
    strip = @scans[at].entry.strip
    if @timeline.round_of(at) > @timeline.round_of(to.scan)
        or ends.any(end => @scans[end].entry.strip == strip) {
      continue
    }

    if @scans[at].covers(run.first, @scans, @tolerance)
        and @scans[at].covers(to, @scans, @tolerance) {
      between.add(strip)
    }

    if between.size >= rarest_dirt and F64(between.size) * per_strip >= expected_by_luck {
      return true
    }
  }

  false
}

// The strips that luck could have drawn a run's marks from: `all` for the first, and those that
// `passed` from one end of the run to the other for the rest.
type Pool { all: Size, passed: Size, drawn: Size = 0 }

// Draws one more strip. That multiplies the number of possible runs by the fraction that's
// returned.
fn Pool.draw(edit self) -> (F64, F64) {
  fraction = if @drawn == 0 { (F64(@all), 1.0) } else { (F64(@passed - @drawn), F64(@drawn)) }
  @drawn += 1
  fraction
}

// The strips that cover a mark.
fn Odds.covering_pool(self, spot: Sighting, witnesses: [Sighting], round: Size) -> Pool {
  (first, last) = (witnesses[0], witnesses[witnesses.size - 1])
  view = @scans[first.scan].view()
  all = match view.crop {
    :unplaced(_, _) => @timeline.strip_count(view)
    :placed(_) => @strips_covering(spot, @timeline.scans_beside(first), round)
  }

  Pool { all, passed: @strips_covering(spot, @timeline.scans_from(first, last), round) }
}

fn Odds.strips_covering(self, spot: Sighting, among: [Size], round: Size) -> Size {
  @timeline.strips_among(among, round, at => @scans[at].covers(spot, @scans, @tolerance))
}

// The strips that a sighting at the very edge of a picture is the pick of.
fn Odds.edge_pool(self, spot: Sighting, witnesses: [Sighting], round: Size) -> Pool {
  at_edge = Set.of(
    witnesses.map(seen => seen.scan).filter(at => not @scans[at].covers(spot, @scans, @tolerance))
  )
  if at_edge.is_empty() { return Pool { all: 0, passed: 0 } }
  strips = @timeline.strips_among(
    @timeline.scans_beside(witnesses[0]),
    round,
    at => @reaches(at, spot) or at_edge.has(at),
  )
  Pool { all: strips, passed: strips }
}

// A run is weighed in each round that shows it on a new negative, once it's on two strips. If
// it's convincing in one round, no later scan takes that back. The `ignored` sightings aren't
// counted among the film's own marks.
pub fn Odds.could_explain(self, run: Run, ignored: [Sighting]) -> Bool {
  rounds = Set.of(@timeline.witnesses(run).map(seen => @timeline.round_of(seen.scan)))
  rounds.all(round => @could_explain_in(round, run, ignored))
}

// Dirt stays put until it's cleaned, so sightings are less convincing the more they scatter, and
// the more strips went through between them without showing it.
fn Odds.could_explain_in(self, round: Size, trail: Trail, ignored: [Sighting]) -> Bool {
  witnesses = @timeline.witnesses(trail, round)
  marked = scan.count_by_strip(witnesses, @scans)
  if marked.size < 2 { return true }

  (first, spot) = (witnesses[0], trail.first)
  (view, look) = (@scans[first.scan].view(), first.mark.look())
  var scatter = 0, scan_of_strip = Map<Str, Size>()  // for each strip, a scan that shows it
  for seen in witnesses {
    scatter = max(scatter, seen.distance(first, @scans))
    strip = @scans[seen.scan].entry.strip
    if @scans[seen.scan].covers(spot, @scans, @tolerance) or not scan_of_strip.has(strip) {
      scan_of_strip[strip] = seen.scan
    }
  }

  var covering = @covering_pool(spot, witnesses, round), edge = @edge_pool(spot, witnesses, round)

  // Any mark of this shape could start such a run, on any strip that covers it. Any of those that
  // passed could then add to it, but only with a mark that looks like it. A mark that's in just a
  // few frames can't pass for one that's in many.
  (tally, strips) = (@strays.tally(view, round), @timeline.strip_count(view))
  weighed = @strays.tally_among(witnesses + ignored, round)
  var expected = 1.0
  for done, entry in marked.entry_list() {
    others = tally.estimate(entry.key, weighed, strips, stray => {
      2 * stray.frames > entry.value
        and if done == 0 { stray.look.shape == look.shape } else { stray.look.is_like(look) }
    })

    at = scan_of_strip[entry.key]
    (choices, orders) = if @scans[at].covers(spot, @scans, @tolerance) {
      covering.draw()
    } else {
      edge.draw()
    }

    places = if done == 0 { 1.0 } else { positions(@scans[at], look.shape, scatter) }
    expected *= others * choices / orders / places
    if done >= 2 { expected *= ways_to_go_on }
  }

  expected >= expected_by_luck
}

// How many positions a mark of this shape has in a scan, if those within `scatter` half pixels
// count as one. A strip's own marks are spread over its crop, however much of the glass the others
// take.
fn positions(scan: Scan, shape: Shape, scatter: Int) -> F64 {
  step = F64(scatter + 1)
  (columns, rows) = (F64(scan.width) / step, F64(scan.height) / step)
  match shape {
    :speck => columns * rows
    :row_line => rows
    :column_line => columns
  }
}
