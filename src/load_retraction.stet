// Takes back a report that was wrong, along with all that the readings since have made of it.
part of load

// Puts the load back as it was before its latest accepted report, but keeps the piles that have
// been entered since. No reading comes back, since logs may have moved.
pub fn Load.retract(edit self, revision: Int) {
  claim succeeds == (revision == old @revision and old @checkpoint is not none)
  claim if succeeds {
    @reading is none and @revision == revision + 1 and @checkpoint is none and @may_lack_a_report
  }

  claim if fails { identical(self, old self) }
  claim @piles == old @piles and @guessed_density == old @guessed_density
  claim if succeeds and old @checkpoint is some(before) {
    identical(Tally { ..@tally, woods: before.woods }, before)
      and @tally.woods.size == old @tally.woods.size
      and every i, known in old @tally.woods {
        @tally.woods[i] == (before.woods.get(i) else LoadWood(known.id, known.first_density))
      }
  }

  if revision != @revision { fail Refusal.stale_revision }
  before = @checkpoint else fail Refusal.nothing_to_retract

  named_since =
    @tally.woods[before.woods.size..].map(known => LoadWood(known.id, known.first_density))
  @tally = Tally { ..before, woods: before.woods + named_since }
  @checkpoint = none
  @reading = none
  @revision += 1
  @may_lack_a_report = true
}

// ## No trace

// Whether two loads have the same piles and woods, and started each wood at the same density.
spec fn Load.has_sources_of(self, other: Load) -> Bool {
  @piles == other.piles
    and @guessed_density == other.guessed_density
    and @tally.woods.size == other.tally.woods.size
    and every i, known in @tally.woods {
      known.id == other.tally.woods[i].id
        and known.first_density == other.tally.woods[i].first_density
    }
}

// Whether two loads differ at most in their revisions, and in what a retraction would bring back.
pub spec fn Load.is_like(self, other: Load) -> Bool {
  identical(self, Load { ..other, revision: @revision, checkpoint: @checkpoint })
}

// Anything that a load can be sent, apart from a retraction.
pub type Later =
  | report(Int, Change, Route)
  | reading(Int, List<Kg>, Moment, Woods)
  | pile(Pile, Woods)

// Nothing calls this. It proves that a load whose report is retracted is the same, but for its
// revision, as one that refused that report and was then sent only the piles.
pub fn leaves_no_trace(start: Load, change: Change, route: Route, since: [Later]) -> ProofOnly<Bool>
    fails nothing {
  claim result

  var mistaken = copy start, spared = copy start
  mistaken.apply(start.revision, change, route) catch _ { return proof_only(true) }
  spared.apply(start.revision + 1, change, route) catch _ {}

  for later in since {
    invariant mistaken.checkpoint == start.tally
    invariant mistaken.truck == start.truck and mistaken.has_sources_of(spared)
    invariant every i in start.tally.woods.size..spared.tally.woods.size {
      spared.tally.woods[i]
        == LoadWood(spared.tally.woods[i].id, spared.tally.woods[i].first_density)
    }

    match later {
      :report(revision, other, other_route) => {
        mistaken.apply(revision, other, other_route) catch _ { continue }
        return proof_only(true)  // It's now this one that would be retracted.
      }
      :reading(revision, axles_kg, now, saved) => {
        mistaken.weigh(revision, axles_kg, now, saved) catch _ {}
      }
      :pile(pile, saved) => {
        mistaken.add_pile(pile, saved) catch _ {}
        spared.add_pile(pile, saved) catch _ {}
      }
    }
  }

  mistaken.retract(mistaken.revision) catch _ { return proof_only(false) }
  proof_only(mistaken.is_like(spared))
}

// Nothing calls the next three either. Loads that are alike stay so, whatever they're both sent.
pub fn reading_keeps_alike(
  take a: Load,
  take b: Load,
  axles_kg: [Kg],
  now: Moment,
  saved: Woods,
) -> ProofOnly<Bool> fails nothing {
  proved require a.is_like(b)
  claim result

  a.weigh(a.revision, axles_kg, now, saved) catch _ {}
  b.weigh(b.revision, axles_kg, now, saved) catch _ {}
  proof_only(a.is_like(b))
}

pub fn report_keeps_alike(
  take a: Load,
  take b: Load,
  change: Change,
  route: Route,
) -> ProofOnly<Bool> fails nothing {
  proved require a.is_like(b)
  claim result

  a.apply(a.revision, change, route) catch _ {}
  b.apply(b.revision, change, route) catch _ {}
  proof_only(a.is_like(b))
}

pub fn pile_keeps_alike(take a: Load, take b: Load, pile: Pile, saved: Woods) -> ProofOnly<Bool>
    fails nothing {
  proved require a.is_like(b)
  claim result

  a.add_pile(pile, saved) catch _ {}
  b.add_pile(pile, saved) catch _ {}
  proof_only(a.is_like(b))
}
