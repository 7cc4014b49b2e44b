// Estimates whether marks on several strips could share a position by luck.
//
// Old negatives can have hundreds of specks each, and among dozens of strips some of those will
// coincide. The marks that don't recur show how speckled the film is, and so how many strips it
// takes to be convincing. For clean film, that's two.
import ./mark { Look, Shape }
import ./scan { Scan, Sighting, View }

// A recurrence is put down to luck if luck would make this many like it in its slot.
const expected_by_luck = 0.05

pub type Odds { strips: Map<View, Set<Text>>, strays: Map<View, Map<Look, Int>> }

// `strays` has one sighting of each mark that's on a single strip.
pub fn Odds.new(scans: [Scan], strays: [Sighting]) -> Odds {
  var odds = Odds { strips: Map(), strays: Map() }
  for scan in scans {
    odds.strips.get_or_insert(scan.view(), Set()).add(scan.entry.strip)
  }

  for seen in strays {
    odds.strays.get_or_insert(scans[seen.scan].view(), Map()).increment(seen.mark.look())
  }

  odds
}

// `sightings` are at one position, in the order of scanning. Dirt stays put until it's cleaned, so
// they're less convincing the more they scatter, and the more strips went through between them
// without showing it.
pub fn Odds.could_explain(self, scans: [Scan], sightings: [Sighting]) -> Bool {
  require not sightings.is_empty()

  (first, last) = (sightings[0], sightings[sightings.size - 1])
  view = scans[first.scan].view()
  marked = Set.of(sightings.map(seen => scans[seen.scan].entry.strip)).size
  var passed = Set<Text>()
  for scan in scans[first.scan..last.scan + 1] {
    if scan.view() == view { passed.add(scan.entry.strip) }
  }

  // Only a stray that looks like this mark could have been taken for it.
  looks = @strays.get(view) else return false
  var strays = 0, alike = 0
  for look, count in looks {
    if look.shape == first.mark.shape { strays += count }
    if look.is_like(first.mark.look()) { alike += count }
  }

  strips = @strips.get(view) else panic("each scan's view was counted")
  var scatter = 0
  for seen in sightings { scatter = max(scatter, seen.mark.distance(first.mark)) }
  hit_rate = F64(alike) / F64(strips.size) / positions(view, first.mark.shape, scatter)

  // Any stray could start such a run, and any `marked - 1` of the other strips could complete it.
  var expected = F64(strays)
  for hit in 1..marked { expected *= hit_rate * F64(passed.size - hit) / F64(hit) }
  expected >= expected_by_luck
}

// How many positions a mark of this shape has, if those within `scatter` half pixels count as one.
fn positions(view: View, shape: Shape, scatter: Int) -> F64 {
  step = F64(scatter + 1)
  (columns, rows) = (F64(view.width) / step, F64(view.height) / step)
  match shape {
    :speck => columns * rows
    :row_line => rows
    :column_line => columns
  }
}
