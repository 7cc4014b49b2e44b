// Decides where a run starts. See "Where a run starts" in NOTES.md, whose rules are named here.
//
// One of the film's old marks can start a convincing run, along with part of the dirt that follows
// it. Measured from that mark, the dirt's other scans may be out of tolerance, and so be left off.
part of dirt

// How many of the strips at the start of a run may be left out for being in the dirt's way.
const longest_false_start = 3

// Dirt on this many scans can be told from an old mark just before it, even on spotless film.
const fewest_settled = 4

// A run that starts after another, and leads to that one's mark `met`.
data Rival { run: Run, met: Sighting, is_after_gap: Bool }

// The run from its true start, or none if it has to wait while later runs take what's theirs.
// `reserved` has the marks in scans running of the runs that are waiting already.
fn Search.from_true_start(self, take run: Run, reserved: Set<Sighting>) -> Run? {
  claim if result is some(rest)
      and is_run(old run, @scans, @tolerance)
      and spans_strips(old run, @scans) {
    is_run(rest, @scans, @tolerance) and spans_strips(rest, @scans)
  }

  if @takes_reserved_mark(run, reserved) { return none }
  while not @is_false_start(run) { run = @without_early_marks(run) else return run }
  none
}

// "Lone marks": a run that's in no scans running can't take a scan from one that's waiting.
fn Search.takes_reserved_mark(self, run: Run, reserved: Set<Sighting>) -> Bool {
  reserved.has(run.first) and @running_marks(run).is_empty()
}

// "Early marks": those from before a run's scans running are left out if the rest keep those scans,
// and reach another. Returns none if they stay.
fn Search.without_early_marks(self, run: Run) -> Run? {
  claim if result is some(rest) and is_run(run, @scans, @tolerance) {
    is_run(rest, @scans, @tolerance) and spans_strips(rest, @scans)
  }

  running = @running_marks(run)
  first_running = try running.first()
  for start in run.later.first_items(longest_false_start) {
    if start.scan > first_running.scan { break }
    rest = @run_from(start) else continue
    if rest.first_beyond(run) is not none and running.all(seen => rest.is_in(seen.scan)) {
      return rest
    }
  }

  none
}

// "False starts": the dirt's own run would start at one of this run's next few marks, or in the gap
// before one. Each of those is tried as a rival.
fn Search.is_false_start(self, run: Run) -> Bool {
  var previous = run.first, strips = Set.of([@scans[run.first.scan].entry.strip])
  for met in run.later {
    is_new_strip = strips.add(@scans[met.scan].entry.strip)
    if is_new_strip or previous == run.first {
      for start in @leading_to(met, previous.scan + 1) + [met] {
        rest = @run_from(start) else continue
        is_after_gap = @has_gap(previous, start, [previous, start])
        if @gives_way(run, Rival { run: rest, met, is_after_gap }) { return true }
      }
    }

    if strips.size > longest_false_start { break }
    previous = met
  }

  false
}

// The marks that a sighting could follow, from one scan on.
fn Search.leading_to(self, seen: Sighting, at: Size) -> List<Sighting> {
  var found = List<Sighting>()
  for ids in @cells_near(seen) {
    for id in @since(ids, at) {
      first = @marks[id]
      if first.scan >= seen.scan { break }
      if @matches(first, seen) { found.push(first) }
    }
  }

  found
}

// A run gives way to a rival that reaches more scans, and outdoes it. That depends on where the
// gaps are, and a placed scan is only a gap in dirt whose first mark it covers. That mark is the
// run's own if it stays, and may be any up to the rival's if it doesn't, so it's tried both ways.
fn Search.gives_way(self, run: Run, rival: Rival) -> Bool {
  if rival.run.first_beyond(run) is none { return false }
  firsts = run.sightings().filter(seen => seen.scan < rival.run.first.scan) + [rival.run.first]
  @is_outdone(run, rival, [run.first]) or @is_outdone(run, rival, firsts)
}

// "Lone marks": this is decided as if neither run had any, going by the scans that cover one of the
// spots. So they can't make a rival, hold a run up against one, or be all that the two vie for.
fn Search.is_outdone(self, run: Run, rival: Rival, spots: [Sighting]) -> Bool {
  lone = @lone_marks([run, rival.run], spots)
  contest = Contest { run: run.without(lone), rival: rival.run.without(lone), spots }
  gained = contest.rival.first_beyond(contest.run) else return false
  if not @stands_without(rival.run, lone) { return false }

  not @stands_without(run, lone)
    or (not lone.has(rival.met) and (rival.is_after_gap or @wins_with_no_gap(contest, gained)))
}

// Whether a convincing run is still one without these marks.
fn Search.stands_without(self, run: Run, marks: [Sighting]) -> Bool {
  not marks.has(run.first)
    and (not run.later.any(seen => marks.has(seen)) or @is_convincing(run.without(marks)))
}

// A run and its rival, without their lone marks.
data Contest { run: Run, rival: Run, spots: [Sighting] }

// "Creeping": with no gap before the rival, both may be one piece of dirt that has moved. `gained`
// is the rival's first mark in a scan that the run lacks.
fn Search.wins_with_no_gap(self, contest: Contest, gained: Sighting) -> Bool {
  not @goes_on_as_new_piece(contest, gained)
    and @is_rival_settled(contest)
    and @is_rival_longer_or_steadier(contest)
}

// Dirt that creeps loses no scan if its later marks are a piece of their own.
fn Search.goes_on_as_new_piece(self, contest: Contest, gained: Sighting) -> Bool {
  gained.scan > contest.run.last().scan
    and @run_from(gained) is some(next)
    and @is_convincing(next.without(@lone_marks([contest.run, contest.rival, next], contest.spots)))
}

// It takes fewer scans to suspect an old mark if the film has had others like it.
fn Search.is_rival_settled(self, contest: Contest) -> Bool {
  Contest { run, rival, spots } = contest
  end = @stretches(rival, spots)[0].last()
  rival.size() >= fewest_settled
    or (rival.size() >= run.size()
      and @odds.strays.has_had_lookalikes(run.sightings() + rival.sightings(), end))
}

fn Search.is_rival_longer_or_steadier(self, contest: Contest) -> Bool {
  contest.rival.size() > contest.run.size() or @spread(contest.rival) < @spread(contest.run)
}

fn Search.spread(self, run: Run) -> Int { run.later.sum(seen => @difference(seen, run.first)) }
