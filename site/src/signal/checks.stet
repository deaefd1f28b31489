// Each target, held against the level of its band.
import ./band { Band, Level, Meter, band_round }
import ./chain { Stage }
import ./prescription { Prescription, Target, Tolerance }
import ./timing { Rate }

pub table Standing | label: Str {
  met              | "met"
  too_weak         | "too weak"
  too_strong       | "too strong"
  not_judged       | "not judged"
}

pub data Check { target: Target, tolerance: Tolerance, band: Band, level: Level }

pub fn check_targets(prescription: Prescription, stages: [Stage], rate: Rate) -> List<Check> {
  claim result.size == prescription.targets.size
  claim every i, check in result {
    identical(check.target, prescription.targets[i])
      and check.tolerance == (prescription.typed_tolerance else 5.0)
      and identical(check.band, band_round(check.target.hertz, rate))
  }

  var meter = Meter(stages, rate), checks = List<Check>()
  for target in prescription.targets {
    band = band_round(target.hertz, rate)
    level = meter.level_across(band)
    checks.push(Check { target, tolerance: prescription.tolerance(), band, level })
  }

  checks
}

// To the nearest tenth of a decibel. Rounding error is dropped first, so that it can't settle a
// tie.
pub fn Check.difference(self) -> F64? {
  :of(level) = @level else return none
  (((level - @target.decibels) * 1e6).round() / 1e5).round() / 10.0
}

pub fn Check.standing(self) -> Standing {
  claim (result == :met) == (@difference() is some(gap) and -@tolerance <= gap <= @tolerance)
  claim (result == :too_strong) == (@difference() is some(gap) and gap > @tolerance)
  claim (result == :not_judged) == (@level is :unknown)
  claim if @level is :silent { result == :too_weak }

  // Rounding never passes a level that's clearly outside the tolerance, or fails one that's inside.
  claim if @level is :of(level) {
    gap = (level - @target.decibels).abs()
    (if result == :met { gap <= @tolerance + 0.051 })
      and (if gap <= @tolerance - 0.051 { result == :met })
  }

  if @level is :unknown { return :not_judged }
  gap = @difference() else return :too_weak
  if gap.abs() <= @tolerance { :met } else if gap > 0.0 { :too_strong } else { :too_weak }
}

// The targets that share a standing other than met.
pub data Fault { standing: Standing, targets: List<Target> }

pub type Verdict = no_targets | all_met | faults(List<Fault>)

pub fn verdict_on(checks: [Check]) -> Verdict {
  claim (result is :no_targets) == checks.is_empty()

  // Nobody is told that all is well while a target is missed, or wasn't measured.
  claim if result is :all_met {
    every check in checks { check.level is :of(_) and check.standing() == :met }
  }

  // Every target that's missed or not judged is named, for what's wrong with it.
  claim every check in checks {
    check.standing() == :met
      or (result is :faults(faults) and any fault in faults {
        fault.standing == check.standing() and fault.targets.has(check.target)
      })
  }

  // No other is, and each count is right.
  claim if result is :faults(faults) {
    not faults.is_empty() and every fault in faults {
      fault.standing != :met
        and 0 < fault.targets.size == checks.count(check => check.standing() == fault.standing)
        and every target in fault.targets {
          any check in checks {
            check.target == target and check.standing() == fault.standing
          }
        }
    }
  }

  if checks.is_empty() { return :no_targets }
  faults = [
    fault_among(checks, :too_weak),
    fault_among(checks, :too_strong),
    fault_among(checks, :not_judged),
  ].filter(it => not it.targets.is_empty())
  if faults.is_empty() { :all_met } else { :faults(faults) }
}

fn fault_among(checks: [Check], standing: Standing) -> Fault {
  Fault { standing, targets: checks.filter(it => it.standing() == standing).map(it => it.target) }
}
