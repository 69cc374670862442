import ./samples { hall, large_patch_warning }

fn audit_of(patch: F64, probe: F64) -> Audit {
  expected = Totals { patches: [1.0], probes: [0.0] }
  Audit([], [Totals { patches: [patch], probes: [probe] }], [expected])
}

test "a total that's outside the tolerance, either way, is counted" {
  expect audit_of(1.001, 0.9e-6).outside == 0
  expect audit_of(1.0011, 0.0).outside == 1 and audit_of(0.9989, 1.1e-6).outside == 2
  expect audit_of(F64.nan(), 0.0).summary(none).ends_with("MISMATCHES: 1\n")
  expect audit_of(1.0, 0.5e-6).summary(none).contains("is 50.00% of its tolerance")
}

test "heat that's lost or invented is reported, for the source that's furthest out" {
  // The floor has 96 m², and absorbs three quarters of what reaches it.
  floor = Patch { quad: hall.floor(), reflectance: 0.25 }
  totals = [each(0.9, 1.1), 1.02].map(absorbed => Totals { patches: [absorbed / 72.0], probes: [] })
  expect Audit([floor], totals, totals).summary(none).contains("radiates to within 10.00%.")
}

test "there's a warning exactly when the printed figure is above 5.00%" {
  imbalance = F64(each(4980..5020)) / 100_000.0
  printed = Audit { imbalance, outside: each(0, 1) }.summary(none)
  is_small = printed.contains("within 4.") or printed.contains("within 5.00%")
  expect printed.lines().size == if is_small { 5 } else { 6 }
  expect is_small or "{printed.lines()[4]}\n" == large_patch_warning
}
