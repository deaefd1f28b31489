// The gains that an aid should have at its output, and how near it has to come.
import ./filter { Decibels }

pub const lowest_target = 100.0
pub const most_targets = 32
const usual_tolerance = 5.0

// In decibels, either way.
pub type Tolerance = F64 where 0.1 <= it <= 40.0

pub data Target { hertz: F64, decibels: Decibels } where hertz >= lowest_target

pub table Clash    | message: Str {
  same_pitch       | "There's already a target at this pitch."
  too_many         | "A sketch has at most 32 targets."
  second_tolerance | "A sketch has just one tolerance."
}

pub type Prescription {
  pub readonly targets: List<Target> = [],
  pub readonly typed_tolerance: Tolerance? = none,
}
  claim @targets.size <= 32
  // The pitches rise, so no two are the same.
  claim every later in 0..@targets.size {
    every earlier in 0..later { @targets[earlier].hertz < @targets[later].hertz }
  }

pub fn Prescription.new() -> Prescription { Prescription {} }

pub fn Prescription.add(edit self, target: Target) {
  if @targets.any(other => other.hertz == target.hertz) { fail Clash.same_pitch }
  if @targets.size == most_targets { fail Clash.too_many }
  place = @targets.find_where(other => other.hertz > target.hertz) else @targets.size
  @targets.insert(place, target)
}

pub fn Prescription.set_tolerance(edit self, tolerance: Tolerance) {
  if @typed_tolerance is not none { fail Clash.second_tolerance }
  @typed_tolerance = tolerance
}

pub fn Prescription.tolerance(self) -> Tolerance { @typed_tolerance else usual_tolerance }
