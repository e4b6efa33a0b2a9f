// Records what the scales show, and learns from it unless it's doubtful.
part of load

// A reading is doubtful if no wood could explain it, as when a sensor is dead or stuck, or a bundle
// wasn't reported. It then teaches nothing, and can't clear the load.
pub data Reading { at: Moment, axles_kg: List<Int>, is_doubtful: Bool }

// Records what the scales showed while the load was at `revision`, and learns from it. The caller
// has to name the revision so that a reading which arrives late can't pass for a new one.
pub fn Load.weigh(edit self, revision: Int, axles_kg: [Kg], now: Moment, saved: Woods) {
  claim succeeds == (revision == old @revision and axles_kg.size == @truck.axle_groups.size)
  claim if succeeds {
    @revision == revision + 1
      and @reading is some(reading)
      and reading.axles_kg == axles_kg.map(kg => Int(kg))
      and reading.at == now
      and @stacks == old @stacks
      and @corrections == old @corrections
      and not @may_lack_a_report
  }

  claim @checkpoint == old @checkpoint and @has_sources_of(old self)
  claim if fails { identical(self, old self) }

  if revision != @revision { fail Refusal.stale_revision }
  if axles_kg.size != @truck.axle_groups.size { fail Refusal.wrong_axles }

  measured = Weights(axles_kg.map(kg => Int(kg)))
  payload_kg = measured.total_kg - @empty_weights.total_kg
  woods = load_wood.learn(@woods, @volumes_cm3(), payload_kg, saved)
  weighings = @weighings_of(measured)
  is_doubtful = @is_lighter_than_its_woods(measured, saved)
    or @has_dropped(measured)
    or not @explains(measured, woods)
    or @has_stuck_scale(weighings, saved)
  @marks = @marks_after(weighings, is_doubtful, saved)
  if not is_doubtful {
    @woods = woods
    @has_changed = false
    if @is_empty() { @empty_weights = measured }
  }

  @heaviest_past_kg = @heaviest_kg()
  @reading = Reading { at: now, axles_kg: measured.axles_kg, is_doubtful }
  @weights = measured
  @revision += 1
  @may_lack_a_report = false
}

// The heaviest believable total since the last accepted change, or 0 if there has been none.
fn Load.heaviest_kg(self) -> Int {
  if @reading?.is_doubtful == false {
    max(@heaviest_past_kg, @weights.total_kg)
  } else {
    @heaviest_past_kg
  }
}

fn Load.marks_after(self, next: [Weighing], is_doubtful: Bool, saved: Woods) -> List<ScaleMark> {
  densities = @densities(saved)
  List.filled_by(next.size, i => {
    mark = @marks.get(i) else ScaleMark(@empty_weights.axles_kg[i])
    if is_doubtful { return mark.doubted_at(next[i].kg) }
    mark.followed_by(next[i], densities, is_after_change: @has_changed)
  })
}
