// Sets the fast calculation's totals beside the plain one's, for the committee's own house.
import ./exchange { absolute_tolerance, relative_tolerance }
import ./room { Patch }
import ./scene { Totals }
import ./warnings { Warning }

pub data Audit {
  compared: Int = 0,
  // How many totals aren't within the tolerance.
  outside: Int = 0,
  // The largest difference, as a share of its tolerance.
  worst: F64 = 0.0,
  // The most by which the heat that the room absorbs differs from what a source radiates, as a
  // share.
  imbalance: F64 = 0.0,
}

fn Audit.compare(edit self, fast: [F64], plain: [F64]) {
  require fast.size == plain.size

  for i, expected in plain {
    used = (fast[i] - expected).abs() / exchange.tolerance(expected)
    @compared += 1
    @worst = max(@worst, used)
    if used > 1.0 or used.is_nan() { @outside += 1 }
  }
}

pub fn Audit.new(patches: [Patch], fast: [Totals], plain: [Totals]) -> Audit {
  require fast.size == plain.size

  var audit = Audit {}
  for source, totals in fast {
    audit.compare(totals.patches, plain[source].patches)
    audit.compare(totals.probes, plain[source].probes)

    var absorbed = 0.0
    for i, patch in patches {
      absorbed += totals.patches[i] * patch.quad.area() * (1.0 - patch.reflectance)
    }

    audit.imbalance = max(audit.imbalance, (absorbed - 1.0).abs())
  }

  audit
}

fn percent(share: F64) -> Text { "{(100.0 * share).to_fixed(2)}%" }

// This goes by the figure as it's printed, so that 5.00% never comes with a warning.
fn Audit.is_out_of_balance(self) -> Bool {
  percent(@imbalance).trim_suffix("%").to_float() is some(printed) and printed > 5.0
}

// `house_warning` is the house's own. It gives way if the heat is out of balance.
pub fn Audit.summary(self, house_warning: Warning?) -> Text {
  (relative, absolute) = (percent(relative_tolerance), 1000.0 * absolute_tolerance)
  warning: Warning? = if @is_out_of_balance() { :large_patches } else { house_warning }
  verdict = if @outside == 0 { "They all match." } else { "MISMATCHES: {@outside.with_commas()}" }
  """
    Compared {@compared.with_commas()} exchange totals with the plain calculation's.
    The tolerance is {relative}, plus {absolute} W/m² for each radiant kilowatt.
    The largest difference is {percent(@worst)} of its tolerance.
    The room absorbs what each heater radiates to within {percent(@imbalance)}.
    {warnings.line(warning)}{verdict}

    """
}
