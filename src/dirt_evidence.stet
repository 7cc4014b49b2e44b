// Picks the marks that a run is weighed by. See "Weighing a run" in NOTES.md, and chance.stet for
// the odds themselves.
part of dirt

// The rule "Lone marks": they can add to the evidence of strips running, but can't take it back.
fn Search.is_convincing(self, run: Run) -> Bool {
  stretch = @stretches(run, [run.first]).first_where(each => each.is_on_several_strips(@scans))
    else return @has_convincing_core(run, [])
  var head = run, ignored = @lone_marks_beside(run, stretch.last())
  if @has_convincing_core(head, ignored) { return true }

  lone = @lone_marks([run], [run.first])
  while lone.has(head.last()) {
    ignored.push(head.later.pop() else panic("a lone mark isn't the first"))
    if @has_convincing_core(head, ignored) { return true }
  }

  false
}

// The rule "The core": a run's loosest marks may be the film's own, so it's enough if its closer
// ones are convincing.
fn Search.has_convincing_core(self, run: Run, ignored: [Sighting]) -> Bool {
  witnesses = @timeline.witnesses(run).filter(seen => not @is_second_chance(seen, run))
  first = witnesses.first() else return false
  var core = Run { first, later: witnesses[1..] }, reach = half_pixels(@tolerance)
  while core.is_on_several_strips(@scans) {
    if not @odds.could_explain(core, ignored) { return true }
    farthest = core.later.map(seen => seen.distance(first, @scans)).max() else 0
    if farthest == 0 { break }
    while reach >= farthest { reach /= 2 }
    core.later.retain(seen => seen.distance(first, @scans) <= reach)
  }

  false
}

// The rule "Rounds": a rescan is no new evidence if its negative had such a mark during the run,
// or just before it.
fn Search.is_second_chance(self, seen: Sighting, run: Run) -> Bool {
  @forerunners(seen, run).any(earlier => {
    earlier.scan >= run.first.scan or not @odds.could_bridge(run, earlier, run.first)
  })
}
