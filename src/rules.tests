import ./samples { size, tire, usual_limits }

test "a tire has to meet its position's limits, and may be exactly at them" {
  limits = usual_limits()
  expect misfits(tire("A", 3900, 60), size, :front_left, limits).is_empty()
  expect misfits(tire("A", 3900, 59), size, :front_left, limits) == [:too_worn]
  expect misfits(tire("A", 3900, 20, repairs: 2), size, :rear_left_inner, limits).is_empty()
  expect misfits(tire("A", 3900, 20, repairs: 3), size, :rear_left_inner, limits)
    == [:too_many_repairs]
  expect misfits(tire("A", 3900, 60), "53/80R63", :front_left, limits) == [:wrong_size]
  expect misfits(tire("A", 3900, 60), size, :front_left, Map()) == [:no_limits]
}

test "no limit lets a repaired tire steer" {
  var limits = usual_limits()
  for _, edit own in limits { own.max_repairs = 5 }
  position: Position = each(:front_left, :front_right)
  expect misfits(tire("A", 4000, 100, repairs: 1), size, position, limits)
    == [:repaired_on_steering]
}

test "a pair may differ by its limit, and not by a millimeter more" {
  allowed = tolerance(:rear_left_outer, :rear_left_inner, usual_limits())
  (a, sign) = (tire("A", 3900, 50), each(1, -1))
  expect mismatches(a, tire("B", 3900 + sign * 20, 50 + sign * 15), allowed).is_empty()
  expect mismatches(a, tire("B", 3900 + sign * 21, 50), allowed) == [:diameters_differ]
  expect mismatches(a, tire("B", 3900, 50 + sign * 16), allowed) == [:treads_differ]
}

test "a pair takes the stricter of its two positions' limits, and needs both" {
  var limits = usual_limits()
  edit inner = limits.get(:rear_left_inner) else panic("every position has limits")
  inner.max_diameter_difference_mm = 5
  inner.max_tread_difference_mm = 40
  expect tolerance(:rear_left_outer, :rear_left_inner, limits)
    == Tolerance { diameter_mm: 5, tread_mm: 15 }

  _ = limits.swap_remove(:rear_left_inner)
  expect tolerance(:rear_left_outer, :rear_left_inner, limits) is none
}
