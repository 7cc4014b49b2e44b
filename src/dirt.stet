// Decides which marks are the scanner's.
//
// The marks are first grouped by position. A group on several strips is plain dirt if the film has
// nothing that could pass for it. The other marks are in doubt, and dirt_search.stet weighs those.
part dirt_search, dirt_runs, dirt_evidence, dirt_starts, dirt_stretches, dirt_terms, proofs/dirt

import ./chance { Odds }
import ./grouping { Grouping }
import ./index { Index }
import ./mark { Look, Mark, half_pixels }
import ./scan { Scan, Sighting, View }
import ./timeline { Timeline }
import ./trail { Group, Run, Stretch, Trail }

// A piece of dirt: marks that are blamed on the scanner.
pub type Dirt = Trail

// Returns the scanner's dirt, in the order that it appeared.
pub fn find(scans: [Scan], tolerance: u16) -> List<Dirt> {
  claim every dirt in result { is_at_one_position(dirt, scans, tolerance) }
  claim every dirt in result { dirt.is_in_order(scans) }
  claim every dirt in result {
    any again in dirt.later {
      scans[again.scan].entry.strip != scans[dirt.first.scan].entry.strip
    }
  }

  // Plain dirt on clean film is never missed, and nor is any scan that shows it.
  claim every first: Sighting {
    if has_no_twins(scans)
        and is_plain_dirt(first, scans, tolerance)
        and is_on_clean_film(first, scans, tolerance) {
      any dirt in result { is_whole(dirt, first, scans, tolerance) }
    }
  }

  groups = group_by_position(scans, tolerance)
  doubts = doubtful_looks(groups, scans, tolerance)
  proof plain_dirt_is_beyond_doubt(groups, doubts, scans, tolerance)
  plain = groups.filter(group => {
    group.is_on_several_strips(scans) and not is_in_doubt(group, doubts, scans)
  })

  doubtful = groups.filter(group => is_in_doubt(group, doubts, scans))
  found = plain + search_for_dirt(doubtful, groups, scans, tolerance)
  found.sorted_by(dirt => order_of_finding(dirt.first, scans))
}

fn order_of_finding(seen: Sighting, scans: [Scan]) -> (Size, Int) {
  (seen.scan, scans[seen.scan].marks.find(seen.mark) else panic("it was found in that scan"))
}

// The looks of the marks that may be the film's own, in each view. Those are the ones on a single
// strip, and the crowded ones, since in a large enough batch every mark coincides with another.
fn doubtful_looks(groups: [Group], scans: [Scan], tolerance: u16) -> List<(View, Look)> {
  proved require every group in groups { is_real(group.first, scans) }
  claim every doubt in result {
    any group in groups { raises(group, doubt, groups, scans, tolerance) }
  }

  var index = Index(pixels: 2 * tolerance)
  for id, group in groups {
    index.add(scans[group.first.scan].view(), group.first.position(scans), id)
  }

  doubtful = groups.filter(group => {
    not group.is_on_several_strips(scans)
      or index.near(scans[group.first.scan].view(), group.first.position(scans))
        .any(id => crowds(groups[id].first, group.first, scans, tolerance))
  })

  prove every group in doubtful {
    groups.has(group)
      and (not spans_strips(group, scans) or is_crowded(group, groups, scans, tolerance))
  }

  Set.of(doubtful.map(group => (scans[group.first.scan].view(), group.first.mark.look()))).keys()
}

// Whether another mark of the same shape is within twice the tolerance.
fn crowds(other: Sighting, seen: Sighting, scans: [Scan], tolerance: u16) -> Bool {
  claim if result and is_real(other, scans) and is_real(seen, scans) {
    share_a_view(seen, other, scans) and is_near(seen, other, scans, 2 * tolerance)
  }

  other != seen
    and scans[other.scan].shares_view(scans[seen.scan])
    and other.mark.shape == seen.mark.shape
    and other.is_within(2 * tolerance, seen, scans)
}

// Nothing is put down to luck unless the film may have marks of its own that look like it.
fn is_in_doubt(group: Group, doubts: [(View, Look)], scans: [Scan]) -> Bool {
  (view, look) = (scans[group.first.scan].view(), group.first.mark.look())
  doubts.any(doubt => doubt.1.is_like(look) and doubt.0 == view)
}

// Puts each mark with the nearest earlier one that it matches, or else in a group of its own.
fn group_by_position(scans: [Scan], tolerance: u16) -> List<Group> {
  claim every group in result { is_at_one_position(group, scans, tolerance) }
  claim every seen: Sighting {
    if is_real(seen, scans) {
      any group in result { is_member(seen, group) }
    }
  }

  claim if has_no_twins(scans) { are_kept_apart(result, scans, tolerance) }

  var groups = List<Group>(), index = Index(pixels: tolerance)
  for at, scan in scans {
    invariant every group in groups { is_at_one_position(group, scans, tolerance) }

    invariant every group in groups {
      group.first.scan < at and every seen in group.later { seen.scan < at }
    }

    invariant every seen: Sighting {
      if is_real(seen, scans) and seen.scan < at {
        any group in groups { is_member(seen, group) }
      }
    }

    // The closest matches go first, so that a mark that's beside some dirt can't take its place.
    marks = scan.marks.sorted_by(mark => {
      seen = Sighting { scan: at, mark }
      id = nearest(seen, groups, index, scans, tolerance) else return Int.max_value()
      seen.distance(groups[id].first, scans)
    })

    for done, mark in marks {
      invariant every id, group in groups {
        index.has(scans[group.first.scan].view(), group.first.position(scans), id)
      }

      invariant every group in groups {
        is_done(group.first, at, marks[..done])
          and every seen in group.later { is_done(seen, at, marks[..done]) }
      }

      invariant every seen: Sighting {
        if is_real(seen, scans) and is_done(seen, at, marks[..done]) {
          any group in groups { is_member(seen, group) }
        }
      }

      invariant if has_no_twins(scans) { are_kept_apart(groups, scans, tolerance) }

      seen = Sighting { scan: at, mark }
      spec before = groups
      prove if has_no_twins(scans) { not marks[..done].has(mark) }
      prove if has_no_twins(scans) {
        every group in groups { not is_member(seen, group) }
      }

      if nearest(seen, groups, index, scans, tolerance) is some(id) {
        groups[id].later.push(seen)
      } else {
        index.add(scan.view(), seen.position(scans), groups.size)
        groups.push(Group { first: seen, later: [] })
        proof starting_keeps_apart(before, groups[before.size], scans, tolerance)
      }
    }
  }

  groups
}

// The nearest group that a mark can join, or the oldest of those that are equally near.
fn nearest(seen: Sighting, groups: [Group], index: Index, scans: [Scan], tolerance: u16) -> Size? {
  claim if result is some(id) {
    id < groups.size and can_join(groups[id], seen, scans, tolerance)
  }

  claim if result is none and index.cell_size > half_pixels(tolerance) {
    every id, group in groups {
      if is_at_one_position(group, scans, tolerance)
          and recurs(group.first, seen, scans, tolerance)
          and index.has(scans[group.first.scan].view(), group.first.position(scans), id) {
        any rival in group.later { rival.scan >= seen.scan }
      }
    }
  }

  index.near(scans[seen.scan].view(), seen.position(scans))
    .filter(id => can_join(groups[id], seen, scans, tolerance))
    .min_by(id => (seen.distance(groups[id].first, scans), id))
}

// A piece of dirt makes just one mark in each scan.
fn can_join(group: Group, seen: Sighting, scans: [Scan], tolerance: u16) -> Bool {
  group.first.scan <= group.last().scan < seen.scan
    and scans[group.first.scan].shares_view(scans[seen.scan])
    and seen.mark.look().is_like(group.first.mark.look())
    and seen.is_within(tolerance, group.first, scans)
}
