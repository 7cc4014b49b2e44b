// Why a scratch has no break in it.
part of scratches

proof fn joining_leaves_unbroken(a: [Sighting], b: [Sighting], line: Sighting, scans: [Scan]) {
  require is_unbroken(a, scans), is_unbroken(b, scans), a.has(line)
  require any seen in b { is_link(seen, line, scans) }
  claim is_unbroken(a + b, scans)
}

proof fn sorting_leaves_unbroken(a: [Sighting], b: [Sighting], scans: [Scan]) {
  require is_unbroken(a, scans), is_permutation(a, b)
  claim is_unbroken(b, scans)
}
