// Records what the scales show, and learns from it unless it's doubtful.
part of load

// A reading is doubtful if no wood could explain it, as when a sensor is dead or stuck, or a bundle
// wasn't reported. It then teaches nothing, and can't clear the load.
pub data Reading { at: Moment, axles_kg: List<Int>, is_doubtful: Bool }

// Records what the scales showed while the load was at `revision`, and learns from it. The caller
// has to name the revision so that a reading which arrives late can't pass for a new one.
pub fn Load.weigh(edit self, revision: Int, axles_kg: [Kg], now: Moment, saved: Woods) {
  claim succeeds == (revision == old @revision and axles_kg.size == @truck.axle_groups.size)
  claim if succeeds {
    @revision == revision + 1
      and @reading is some(reading)
      and reading.axles_kg == axles_kg.map(kg => Int(kg))
      and reading.at == now
      and @tally.stacks == old @tally.stacks
      and @tally.corrections == old @tally.corrections
      and not @may_lack_a_report
  }

  claim @checkpoint == old @checkpoint and @has_sources_of(old self)
  claim if fails { identical(self, old self) }

  if revision != @revision { fail Refusal.stale_revision }
  if axles_kg.size != @truck.axle_groups.size { fail Refusal.wrong_axles }

  measured = Weights(axles_kg.map(kg => Int(kg)))
  payload_kg = measured.total_kg - @tally.empty_weights.total_kg
  woods = load_wood.learn(@tally.woods, @volumes_cm3(), payload_kg, saved)
  weighings = @weighings_of(measured)
  scales = @judge_scales(weighings, saved)
  is_doubtful = @doubts(measured, woods, scales, saved)
  @tally.marks = @marks_after_reading(weighings, scales, is_doubtful)
  if not is_doubtful {
    @tally.woods = woods
    @tally.has_changed = false
    @tally.heaviest_kg = max(@tally.heaviest_kg, measured.total_kg)
    if @is_empty() { @tally.empty_weights = measured }
  }

  @reading = Reading { at: now, axles_kg: measured.axles_kg, is_doubtful }
  @tally.weights = measured
  @revision += 1
  @may_lack_a_report = false
}

// ## Keeping each scale's mark

// A group is sure of its share of each bundle's volume, less what may be misplaced.
fn Load.weighings_of(self, measured: Weights) -> List<Weighing> {
  no_wood = List.filled(@tally.woods.size, 0)
  var weighings = measured.axles_kg.map(kg => Weighing { kg, sure_cm3: no_wood, full_cm3: no_wood })
  for bundle in @bundles() {
    (cm3, wood_index) = (@volume_of(bundle), @wood_index(bundle.pile))
    for i, share in @shares_of(bundle, cm3) {
      weighings[i].sure_cm3[wood_index] += share.sign() * max(share.abs() - misplaced(cm3), 0)
      weighings[i].full_cm3[wood_index] += share
    }
  }

  weighings
}

fn Load.mark_of(self, group: Size) -> ScaleMark {
  @tally.marks.get(group) else ScaleMark(@tally.empty_weights.axles_kg[group])
}

fn Load.marks_after_reading(
  self,
  next: [Weighing],
  scales: [Verdict],
  is_doubtful: Bool,
) -> List<ScaleMark> {
  List.filled_by(next.size, i => {
    if is_doubtful { return @mark_of(i).doubted_at(next[i].kg) }
    @mark_of(i).believed_at(next[i], scales[i].open_stays, is_after_change: @tally.has_changed)
  })
}

fn Load.marks_after_report(self, predicted: Weights) -> List<ScaleMark> {
  marks = @with_older_marks_completed()
  List.filled_by(
    marks.size,
    i => marks[i].with_due(predicted.axles_kg[i] - @tally.weights.axles_kg[i]),
  )
}
