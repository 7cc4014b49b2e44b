// Why each negative that has a flawed scan has a scan to name.
part of advice

proof fn has_a_latest_scan(scan: Scan, scans: [Scan]) {
  require scans.has(scan)
  claim any latest in 0..scans.size {
    is_one_negative(scans[latest], scan)
      and every at in latest + 1..scans.size { not is_one_negative(scans[at], scan) }
  }
}

// A negative that has both kinds of scan has one to keep or one to check.
proof fn has_a_scan_to_name(clean: Int, scans: [Scan], all_dirt: [Dirt], limit: Limit) {
  require 0 <= clean < scans.size, not is_flawed(clean, scans, all_dirt, limit)
  require has_a_flawed_scan(scans[clean], scans, all_dirt, limit)
  claim any at, scan in scans {
    is_one_negative(scan, scans[clean])
      and (is_to_keep(at, scans, all_dirt, limit) or is_to_check(at, scans, all_dirt, limit))
  }

  places = range_list(0, scans.size)
  good = places.find_last_where(
    at => is_one_negative(scans[at], scans[clean])
      and not is_flawed(at, scans, all_dirt, limit)
      and is_checked(scans[at], scans)
  )
  flawless = places.find_last_where(
    at => is_one_negative(scans[at], scans[clean]) and not is_flawed(at, scans, all_dirt, limit)
  )
  prove every at in 0..scans.size { places[at] == at }
  if good is some(at) {
    prove is_to_keep(at, scans, all_dirt, limit)
  } else {
    prove every at in 0..scans.size {
      if is_one_negative(scans[at], scans[clean]) and not is_flawed(at, scans, all_dirt, limit) {
        not is_checked(scans[places[at]], scans) and flawless is some(last) and places[at] <= last
      }
    }
  }
}
