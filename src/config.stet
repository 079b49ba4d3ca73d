// The configuration file, which README.md describes.
import json { Json }
import settings

// The next instance, 4194303, is the wildcard.
pub type InstanceNumber = Int where 0 <= it <= 4_194_302

pub data DeviceConfig is Json { instance: InstanceNumber }
pub data Config is Json { device: DeviceConfig }

pub fn load(file: Path) -> Config { settings.json_file<Config>(file) }
