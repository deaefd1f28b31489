// Where each target falls on the Level plot. Places are percentages, as on the axes.
import ../signal/checks { Check, Standing }
import ./axes { PitchAxis, ValueAxis }

// `mark` is at the band's level. It waits at the plot's edge if that's off the scale.
pub data TargetBox {
  left: F64,
  right: F64,
  top: F64,
  bottom: F64,
  mark: F64?,
  is_off_scale: Bool,
  standing: Standing,
}

// The least and the most level that the tolerance allows.
pub fn allowed_levels(check: Check) -> List<F64> {
  [check.target.decibels - check.tolerance, check.target.decibels + check.tolerance]
}

pub fn box_for(check: Check, across: PitchAxis, up: ValueAxis) -> TargetBox {
  allowed = allowed_levels(check)
  place: F64? = match check.level {
    :of(level) => up.position(level)
    :silent => F64.infinity()
    :unknown => none
  }

  TargetBox {
    left: across.position(check.band.low),
    right: across.position(check.band.high),
    top: up.position(allowed[1]),
    bottom: up.position(allowed[0]),
    mark: place.map(it => it.clamp(0.0, 100.0)),
    is_off_scale: place is some(it) and not (0.0 <= it <= 100.0),
    standing: check.standing(),
  }
}
