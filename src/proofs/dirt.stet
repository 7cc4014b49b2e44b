// Why no plain dirt is missed.
part of dirt

// Whether a mark has been put in a group, once `marks` of scan `at` have.
spec fn is_done(seen: Sighting, at: Int, marks: [Mark]) -> Bool {
  seen.scan < at or (seen.scan == at and marks.has(seen.mark))
}

// Unlike `is_at_one_position`, this still holds when the last mark is dropped.
spec fn is_run(run: Run, scans: [Scan], tolerance: Int) -> Bool {
  is_at_one_position(run, scans, tolerance) and every later in 0..run.later.size {
    every at in 0..later { run.later[at].scan < run.later[later].scan }
  }
}

proof fn starting_keeps_apart(groups: [Group], new: Group, scans: [Scan], tolerance: Int) {
  require every group in groups { group.first.scan <= new.first.scan }
  require every group in groups {
    if recurs(group.first, new.first, scans, tolerance) {
      any rival in group.later { rival.scan == new.first.scan }
    }
  }

  claim if are_kept_apart(groups, scans, tolerance)
      and every group in groups { not is_member(new.first, group) } {
    are_kept_apart(groups + [new], scans, tolerance)
  }
}

spec fn is_grouping(groups: [Group], scans: [Scan], tolerance: Int) -> Bool {
  tolerance >= 0
    and (every group in groups { is_at_one_position(group, scans, tolerance) })
    and (every seen: Sighting {
      if is_real(seen, scans) {
        any group in groups { is_member(seen, group) }
      }
    })
    and are_kept_apart(groups, scans, tolerance)
}

proof fn plain_dirt_starts_no_other_group(
  first: Sighting,
  groups: [Group],
  scans: [Scan],
  tolerance: Int,
) {
  require is_grouping(groups, scans, tolerance), is_plain_dirt(first, scans, tolerance)
  claim any group in groups { group.first == first }
  claim every group in groups { not recurs(first, group.first, scans, tolerance) }
}

proof fn plain_dirt_is_one_group(first: Sighting, groups: [Group], scans: [Scan], tolerance: Int) {
  require is_grouping(groups, scans, tolerance), is_plain_dirt(first, scans, tolerance)
  claim any group in groups {
    is_whole(group, first, scans, tolerance) and spans_strips(group, scans)
  }

  plain_dirt_starts_no_other_group(first, groups, scans, tolerance)
  prove every group in groups {
    every again in group.later {
      if recurs(first, again, scans, tolerance) { group.first == first }
    }
  }
}

proof fn clean_film_has_no_strays(seen: Sighting, groups: [Group], scans: [Scan], tolerance: Int) {
  require is_grouping(groups, scans, tolerance), is_on_clean_film(seen, scans, tolerance)
  claim every group in groups {
    if share_a_view(seen, group.first, scans) and is_alike(seen.mark, group.first.mark) {
      spans_strips(group, scans) and not is_crowded(group, groups, scans, tolerance)
    }
  }

  prove every first: Sighting {
    if is_plain_dirt(first, scans, tolerance) {
      every group in groups {
        not recurs(first, group.first, scans, tolerance)
          and if group.first == first { spans_strips(group, scans) }
      }
    }
  } by {
    plain_dirt_starts_no_other_group(first, groups, scans, tolerance)
  }
}

spec fn is_crowded(group: Group, groups: [Group], scans: [Scan], tolerance: Int) -> Bool {
  any other in groups {
    other.first != group.first
      and share_a_view(group.first, other.first, scans)
      and other.first.mark.shape == group.first.mark.shape
      and is_near(group.first, other.first, scans, 2 * tolerance)
  }
}

spec fn raises(
  group: Group,
  doubt: (View, Look),
  groups: [Group],
  scans: [Scan],
  tolerance: Int,
) -> Bool {
  group.first.scan < scans.size
    and doubt == (scans[group.first.scan].view(), group.first.mark.look())
    and (not spans_strips(group, scans) or is_crowded(group, groups, scans, tolerance))
}

proof fn plain_dirt_is_beyond_doubt(
  groups: [Group],
  doubts: [(View, Look)],
  scans: [Scan],
  tolerance: Int,
) {
  require if has_no_twins(scans) { is_grouping(groups, scans, tolerance) }
  require every doubt in doubts {
    any group in groups { raises(group, doubt, groups, scans, tolerance) }
  }

  claim every first: Sighting {
    if has_no_twins(scans) and is_plain_dirt(first, scans, tolerance) {
      any group in groups {
        is_whole(group, first, scans, tolerance) and spans_strips(group, scans)
      }
    }
  } by {
    plain_dirt_is_one_group(first, groups, scans, tolerance)
  }

  claim every group in groups {
    if has_no_twins(scans) and is_on_clean_film(group.first, scans, tolerance) {
      not is_in_doubt(group, doubts, scans)
    }
  } by {
    clean_film_has_no_strays(group.first, groups, scans, tolerance)
  }
}
