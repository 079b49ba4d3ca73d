// The configuration file, which README.md describes.
import json { Json }
import settings

// The next instance, 4194303, is the wildcard.
pub type InstanceNumber = Int where 0 <= it <= 4_194_302

// An I-Have has to carry a name in one message.
pub type Name = Text where 1 <= it.size <= 400, "must have 1 to 400 bytes"

pub data DeviceConfig is Json { instance: InstanceNumber, name: Name }
pub data Config is Json { device: DeviceConfig }

pub fn load(file: Path) -> Config { settings.json_file<Config>(file) }
