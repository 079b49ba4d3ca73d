// A damper's position sensor, which a client can take out of service.
import ./damper { Percent }
import ./standard { StatusFlags }

// From 0, these are no-fault-detected, no-sensor, over-range, under-range, open-loop and
// shorted-loop. 7 is unreliable-other.
pub type Reliability = u32 where it <= 5 or it == 7

const no_fault_detected: Reliability = 0

// What a sensor gives while it's out of service.
pub data Override { value: Percent, reliability: Reliability = no_fault_detected }

pub data Sensor { override: Override? = none }

pub fn Sensor.is_out_of_service(self) -> Bool { @override is not none }

// `position` is where the flap really is.
pub fn Sensor.value(self, position: Percent) -> Percent { @override?.value else position }

pub fn Sensor.reliability(self) -> Reliability { @override?.reliability else no_fault_detected }

pub fn Sensor.flags(self) -> StatusFlags {
  StatusFlags {
    is_faulty: @reliability() != no_fault_detected,
    is_out_of_service: @is_out_of_service(),
  }
}

pub fn Sensor.set_out_of_service(edit self, is_out: Bool, position: Percent) {
  if not is_out {
    @override = none
  } else if @override is none {
    @override = Override { value: position }
  }
}
