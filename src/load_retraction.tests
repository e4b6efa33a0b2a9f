import random
import ./load_steps { add, load_of, make, read_scales, take_back }
import ./samples { highway_route, semi, spruce, spruce_sized }

test "a retraction goes back one step only, and past any refused reports" {
  var load = empty_semi()
  expect make(edit load, add("oak", 1, "middle")) fails :unknown_pile
  expect take_back(edit load) fails :nothing_to_retract

  make(edit load, add("cylinders", 4, "middle"))
  make(edit load, add("spruce", 2, "middle"))
  expect make(edit load, add("oak", 1, "middle")) fails :unknown_pile
  expect load.retract(load.revision + each(-1, 1)) fails :stale_revision

  take_back(edit load)
  expect load.tally.weights == Weights([5_160, 5_940, 6_900]) and load.bundles().size == 1
  expect take_back(edit load) fails :nothing_to_retract
  expect load.retract(0) fails :stale_revision
}

test "a retraction doesn't let a far lighter reading replace a heavy one" {
  var load = empty_semi()
  make(edit load, add("cylinders", 2, "rear"))
  expect load.believes(7_000)
  make(edit load, :remove(Removal { from: "rear", logs: 1 }))
  expect load.believes(5_750)
  take_back(edit load)
  expect not load.believes(6_499) and load.believes(6_500)
}

test "a retraction doesn't excuse a scale that had stuck before the report" {
  var load = empty_semi()
  expect load.believes(4_500)
  make(edit load, add("cylinders", 1, "rear"))
  make(edit load, :remove(Removal { from: "rear", logs: 1 }))
  expect load.believes(4_500)
  take_back(edit load)
  expect not load.believes(4_500) and load.believes(5_550)
}

test "logs that were reported as gone aren't taken for part of the empty truck" {
  var load = empty_semi()
  make(edit load, add("cylinders", 1, "rear"))
  make(edit load, :remove(Removal { from: "rear", logs: 1 }))
  expect load.believes(5_550) and load.tally.empty_weights.total_kg == 15_050
  take_back(edit load)
  expect load.tally.empty_weights.total_kg == 14_000
}

test "a wood that was named after the report stays, at the density that it started at" {
  var saved = samples.woods(), load = load_of(semi(), [spruce()], 800)
  make(edit load, add("spruce", 8, "middle"))
  load.add_pile(spruce_sized("pine"), saved)
  saved["pine"] = wood.Wood { ..samples.pine(), density_kg_m3: 700, least_kg_m3: 600 }
  read_scales(edit load, [5_100, 5_300, 5_800], saved)
  expect load.density_of(add("pine", 1, "rear")) == 600

  take_back(edit load)
  expect load.density_of(add("pine", 1, "rear")) == 500
}

// What a load has been sent, with the fleet's woods as they were at the time.
type Sent = report(Change) | misreport | reading(List<Kg>, Woods) | pile(Pile, Woods)

// The total is over this route's limit with some 15 logs on, so that the margin often grows.
fn weak_route() -> Route {
  var route = highway_route()
  route.roads[0].limits.total_kg = 17_000
  route
}

fn Load.send(edit self, sent: Sent) {
  match sent {
    :report(change) => make(edit self, change, weak_route())
    :misreport => expect make(edit self, add("oak", 1, "middle")) fails :unknown_pile
    :reading(axles_kg, saved) => read_scales(edit self, axles_kg, saved)
    :pile(pile, saved) => @add_pile(pile, saved)
  }
}

// Readings are of the estimate, with an error that's sometimes too large to believe.
fn anything_to_send(edit rng: random.Rng, load: Load, saved: Woods) -> Sent {
  match rng.below(10) {
    0 => :misreport
    1 if load.piles.size < wood.max_piles =>
      :pile(Pile { ..spruce_sized("birch"), name: "{load.piles.size}" }, saved)
    2 => :report(add(load.piles[load.piles.size - 1].name, rng.between(1, 20), "middle"))
    3..=5 => :report(any_change(edit rng, load))
    else => {
      error_kg = if rng.chance(0.2) { 2_000 } else { 200 }
      axles_kg =
        load.tally.weights.axles_kg.map(kg => Kg(max(kg + rng.between(-error_kg, error_kg), 1)))
      :reading(axles_kg, saved)
    }
  }
}

// The model never retracts. It starts again, and is sent the history with the report refused and
// the readings since left out.
test "after any steps, a load is just as if its retracted reports had been refused" (seed: u32) {
  var rng = random.new(seed), saved = samples.woods()
  fresh = Load(semi(), [spruce_sized("pine"), spruce()], 800, saved)
  var load = copy fresh, model = copy fresh, history = List<Sent>(), latest_report: Int? = none
  for _ in 0..40 {
    if rng.chance(0.1) {
      saved["birch"] = wood.Wood {
        name: "birch",
        density_kg_m3: 1_100,
        least_kg_m3: rng.between(200, 1_100),
      }
    }

    if rng.chance(0.8) {
      sent = anything_to_send(edit rng, load, saved)
      if sent is :report(_) { latest_report = history.size }
      load.send(sent)
      model.send(sent)
      history.push(sent)
    } else if latest_report.take() is some(at) {
      take_back(edit load)
      since = history.split_off(at + 1)
      history[at] = :misreport
      history += since.filter(sent => sent is not :reading(..))
      model = copy fresh
      for sent in history { model.send(sent) }
    } else {
      expect take_back(edit load) fails :nothing_to_retract
    }

    expect Load { ..load, revision: model.revision, checkpoint: model.checkpoint } == model
  }
}
