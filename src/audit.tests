fn audit_of(patch: F64, probe: F64) -> Audit {
  expected = Totals { patches: [1.0], probes: [0.0] }
  Audit([], [Totals { patches: [patch], probes: [probe] }], [expected])
}

test "a total that's outside the tolerance, either way, is counted" {
  expect audit_of(1.001, 0.9e-6).outside == 0
  expect audit_of(1.0011, 0.0).outside == 1 and audit_of(0.9989, 1.1e-6).outside == 2
  expect audit_of(F64.nan(), 0.0).summary().ends_with("MISMATCHES: 1\n")
  expect audit_of(1.0, 0.5e-6).summary().contains("is 50.00% of its tolerance")
}
