// Estimates whether marks on several strips could share a position by luck.
//
// Old negatives can have hundreds of specks each, and among dozens of strips some of those will
// coincide. The marks that don't recur show how speckled the film is, and so how many strips it
// takes to be convincing. For clean film, that's two.
//
// Film shifts when it's put back, so a rescan shows the same specks in new places. They mustn't
// count twice, so the odds are weighed in rounds. Round 0 has only the first scan of each negative
// in each view. Round 1 adds the second scans, for the marks that it takes one of those to show,
// and so on.
import ./dirt { Dirt }
import ./mark { Look, Shape }
import ./scan { Scan, Sighting, View }

// A recurrence is put down to luck if luck would make this many like it in its slot.
const expected_by_luck = 0.05

// Dirt stays put, so marks are a fluke if fewer than one in this many scans between them show them.
const rarest_dirt = 4

// A mark is a stray from the round that first shows it, until one shows it on a second strip.
data Stray { look: Look, from: Size, until: Size? }

pub type Odds {
  rounds: List<Size>,  // for each scan
  places: List<Size>,  // for each scan, how many first scans came before it in its view
  strips: Map<View, Set<Text>>,
  strays: Map<View, Map<Stray, Int>>,
  flukes: Map<View, Map<Look, Int>>,
}

// Whether the view has a mark with this look that never turned up on a second strip.
pub spec fn Odds.has_lone(self, view: View, look: Look) -> Bool { lists_lone(@strays, view, look) }

spec fn lists_lone(strays: Map<View, Map<Stray, Int>>, view: View, look: Look) -> Bool {
  strays.get(view) is some(counts) and any each: Stray {
    counts.has(each) and each.until is none and each.look == look
  }
}

pub spec fn is_lone(group: Dirt, scans: [Scan], view: View, look: Look) -> Bool {
  group.first.scan < scans.size
    and scans[group.first.scan].view() == view
    and group.first.mark.look() == look
    and not dirt.spans_strips(group, scans)
}

// `groups` has all of the scans' marks, by position.
pub fn Odds.new(scans: [Scan], groups: [Dirt]) -> Odds {
  claim every view: View {
    every look: Look {
      if result.has_lone(view, look) {
        any group in groups { is_lone(group, scans, view, look) }
      }
    }
  }

  rounds = rounds_of(scans)
  var strips = Map<View, Set<Text>>(), strays = Map<View, Map<Stray, Int>>()
  for scan in scans {
    strips.get_or_insert(scan.view(), Set()).add(scan.entry.strip)
  }

  for group in groups {
    invariant every view: View {
      every look: Look {
        if lists_lone(strays, view, look) {
          any other in groups { is_lone(other, scans, view, look) }
        }
      }
    }

    strays.get_or_insert(scans[group.first.scan].view(), Map())
      .increment(stray(group, scans, rounds))
  }

  places = places_of(scans, rounds)
  Odds { rounds, places, strips, strays, flukes: count_flukes(scans, groups, rounds, places) }
}

fn places_of(scans: [Scan], rounds: [Size]) -> List<Size> {
  var places = List<Size>(), counts = Map<View, Size>()
  for at, scan in scans {
    edit count = counts.get_or_insert(scan.view(), 0)
    places.push(count)
    if rounds[at] == 0 { count += 1 }
  }

  places
}

// Among hundreds of strips, most specks coincide with another, and few are left as strays. The film
// would seem clean if those that coincide weren't counted too.
fn count_flukes(
  scans: [Scan],
  groups: [Dirt],
  rounds: [Size],
  places: [Size],
) -> Map<View, Map<Look, Int>> {
  var flukes = Map<View, Map<Look, Int>>()
  for group in groups {
    edit looks = flukes.get_or_insert(scans[group.first.scan].view(), Map())
    looks.get_or_insert(group.first.mark.look(), 0) += flukes_in(group, scans, rounds, places)
  }

  flukes
}

// Only first scans count, so that rescans don't change the answer.
fn flukes_in(group: Dirt, scans: [Scan], rounds: [Size], places: [Size]) -> Size {
  shown = group.sightings().filter(seen => rounds[seen.scan] == 0).map(seen => seen.scan)
  if shown.all(at => scans[at].entry.strip == scans[shown[0]].entry.strip) { return 0 }
  span = places[shown[shown.size - 1]] - places[shown[0]] + 1
  if shown.size * rarest_dirt < span { shown.size } else { 0 }
}

fn rounds_of(scans: [Scan]) -> List<Size> {
  var rounds = List<Size>(), times = Map<(View, Text, Text), Size>()
  for scan in scans {
    key = (scan.view(), scan.entry.strip, scan.entry.frame)
    round = times.get(key) else 0
    rounds.push(round)
    times[key] = round + 1
  }

  rounds
}

fn stray(group: Dirt, scans: [Scan], rounds: [Size]) -> Stray {
  claim result.look == group.first.mark.look()
  claim if dirt.spans_strips(group, scans) { result.until is not none }

  sightings = group.sightings()
  earliest = sightings.min_by(seen => rounds[seen.scan]) else panic("a group has a mark")
  second = sightings
    .filter(seen => scans[seen.scan].entry.strip != scans[earliest.scan].entry.strip)
    .min_by(seen => rounds[seen.scan])
  Stray {
    look: group.first.mark.look(),
    from: rounds[earliest.scan],
    until: second.map(seen => rounds[seen.scan]),
  }
}

// A group is weighed in each round that shows it on a new negative, once it's on two strips. If
// it's convincing in one round, no later scan takes that back.
pub fn Odds.could_explain(self, scans: [Scan], group: Dirt) -> Bool {
  claim if result and dirt.spans_strips(group, scans) {
    any look: Look {
      @has_lone(scans[group.first.scan].view(), look) and look.is_like(group.first.mark.look())
    }
  }

  start = stray(group, scans, @rounds).until else return true

  // If each mark like this one has turned up on a second strip, the film has none of its own.
  look = group.first.mark.look()
  counts = @strays.get(scans[group.first.scan].view()) else panic("each group's view was counted")
  if not counts.any((each, _) => each.until is none and each.look.is_like(look)) { return false }

  witnesses = first_of_each_negative(group, scans)
  later = Set.of(witnesses.map(seen => @rounds[seen.scan]).filter(round => round > start))
  ([start] + later.keys()).all(round => {
    shown = witnesses.filter(seen => @rounds[seen.scan] <= round)
    @could_explain_in(round, scans, group, shown)
  })
}

fn first_of_each_negative(group: Dirt, scans: [Scan]) -> List<Sighting> {
  var negatives = Set<(Text, Text)>(), witnesses = List<Sighting>()
  for seen in group.sightings() {
    entry = scans[seen.scan].entry
    if negatives.add((entry.strip, entry.frame)) { witnesses.push(seen) }
  }

  witnesses
}

// `shown` are the group's sightings that count, in the order of scanning. Dirt stays put until it's
// cleaned, so they're less convincing the more they scatter, and the more strips went through
// between them without showing it.
fn Odds.could_explain_in(self, round: Size, scans: [Scan], group: Dirt, shown: [Sighting]) -> Bool {
  (view, look) = (scans[group.first.scan].view(), group.first.mark.look())

  // Only a stray that looks like this mark could have been taken for it.
  counts = @strays.get(view) else panic("each group's view was counted")
  flukes = @flukes.get(view) else panic("each group's view was counted")
  own = flukes_in(group, scans, @rounds, @places)
  var strays = -own, alike = -own
  for each, count in flukes {
    if each.shape == look.shape { strays += count }
    if each.is_like(look) { alike += count }
  }

  for each, count in counts {
    if round < each.from or (each.until is some(until) and until <= round) { continue }
    if each.look.shape == look.shape { strays += count }
    if each.look.is_like(look) { alike += count }
  }

  (first, last) = (shown[0], shown[shown.size - 1])
  marked = Set.of(shown.map(seen => scans[seen.scan].entry.strip)).size
  var passed = Set<Text>()
  for at in first.scan..=last.scan {
    if @rounds[at] <= round and scans[at].view() == view { passed.add(scans[at].entry.strip) }
  }

  strips = @strips.get(view) else panic("each scan's view was counted")
  var scatter = 0
  for seen in shown { scatter = max(scatter, seen.mark.distance(first.mark)) }
  hit_rate = F64(alike) / F64(strips.size) / positions(view, look.shape, scatter)

  // Any stray could start such a run, and any `marked - 1` of the other strips could complete it.
  var expected = F64(strays)
  for hit in 1..marked { expected *= hit_rate * F64(passed.size - hit) / F64(hit) }
  expected >= expected_by_luck
}

// How many positions a mark of this shape has, if those within `scatter` half pixels count as one.
fn positions(view: View, shape: Shape, scatter: Int) -> F64 {
  step = F64(scatter + 1)
  (columns, rows) = (F64(view.width) / step, F64(view.height) / step)
  match shape {
    :speck => columns * rows
    :row_line => rows
    :column_line => columns
  }
}
