// The configuration file, which README.md describes.
import json { Json }
import settings
import ./damper { Percent, StrokeSeconds }

pub const max_dampers = 5000

// The next instance, 4194303, is the wildcard.
pub type InstanceNumber = Int where 0 <= it <= 4_194_302

// An I-Have has to carry a name in one message.
pub type Name = Text where 1 <= it.size <= 400, "must have 1 to 400 bytes"

pub type Dampers = List<DamperConfig> where it.size <= max_dampers, "can list at most 5000 dampers"

pub data Config is Json { device: DeviceConfig, dampers: Dampers }
pub data DeviceConfig is Json { instance: InstanceNumber, name: Name }

pub data DamperConfig is Json {
  instance: InstanceNumber,
  name: Name,
  relinquish_default: Percent = 0.0,
  stroke_seconds: StrokeSeconds = 90.0,
  cov_increment: Percent = 1.0,
  fail_position: Percent = 0.0,
  spring_seconds: StrokeSeconds = 20.0,
}

// The names of a damper's three objects.
pub fn DamperConfig.command_name(self) -> Text { "{@name} command" }
pub fn DamperConfig.position_name(self) -> Text { "{@name} position" }
pub fn DamperConfig.fault_name(self) -> Text { "{@name} fault" }

pub fn load(file: Path) -> Config {
  config = settings.json_file<Config>(file)
  if config.clash() is some(clash) { fail settings.invalid("--config", clash) }
  config
}

// BACnet needs each object of a device to have an id and a name of its own.
fn Config.clash(self) -> LogLine? {
  var instances = Set<Int>(), names = Set.of([Text(@device.name)])
  for damper in @dampers {
    if not instances.add(damper.instance) {
      return "two dampers have the instance {damper.instance}"
    }

    for name in [damper.command_name(), damper.position_name(), damper.fault_name()] {
      if not names.add(name) { return "two objects would have the name {name}" }
    }
  }

  none
}
