import math

fn log_of(length_mm: LogLengthMm, thick_end_mm: DiameterMm, thin_end_mm: DiameterMm) -> Pile {
  Pile { name: "a", logs: 1, logs_per_grab: 1, length_mm, thick_end_mm, thin_end_mm }
}

test "a log without taper is a cylinder" {
  log = log_of(4_000, 500, 500)
  expect log.log_cm3() == 785_398 and log.weight_kg(2, 1_000) == 1_571
  expect log.offset_mm(each(Facing.all)) == 0
}

test "a log's volume and balance match those of a thousand slices" (
  length_mm: LogLengthMm,
  a: DiameterMm,
  b: DiameterMm,
) {
  log = log_of(length_mm, max(a, b), min(a, b))
  var cm3 = 0.0, moment = 0.0
  for slice in 0..1_000 {
    along = (F64(slice) + 0.5) / 1_000.0
    radius_mm = (F64(min(a, b)) + along * F64((a - b).abs())) / 2.0
    slice_cm3 = math.pi * radius_mm * radius_mm * F64(length_mm) / 1_000_000.0
    cm3 += slice_cm3
    moment += slice_cm3 * (along - 0.5) * F64(length_mm)
  }

  expect (F64(log.log_cm3()) - cm3).abs() <= 1.0 + cm3 / 1_000_000.0
  expect (F64(log.offset_mm(:rear)) - moment / cm3).abs() <= 1.01
  expect log.offset_mm(:front) == -log.offset_mm(:rear)
}
