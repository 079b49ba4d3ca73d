fn with_dampers(dampers: Str) -> Config {
  json.decode_strict<Config>(
    `{"device": {"instance": 1, "name": "Hall position"}, "dampers": [` + dampers + "]}"
  )
}

test "a damper needs only an instance and a name" {
  config = with_dampers(`{"instance": 0, "name": "A"}`)
  expect config.clash() is none
  expect config.dampers == [
    DamperConfig {
      instance: 0,
      name: "A",
      relinquish_default: 0.0,
      stroke_seconds: 90.0,
      cov_increment: 1.0,
      fail_position: 0.0,
      spring_seconds: 20.0,
    },
  ]
}

test "objects can't share an id or a name" {
  dampers = each(
    `{"instance": 1, "name": "A"}, {"instance": 1, "name": "B"}`,
    `{"instance": 1, "name": "A"}, {"instance": 2, "name": "A"}`,
    `{"instance": 1, "name": "Hall"}`,
  )
  expect with_dampers(dampers).clash() is not none
}

test "the device can't have the name of a damper's fault" {
  config = with_dampers(`{"instance": 1, "name": "Outside air"}`)
  device = DeviceConfig { instance: 1, name: "Outside air fault" }
  expect config.clash() is none and Config { ..config, device }.clash() is not none
}

test "a setting that's out of range is refused" {
  damper = each(
    `{"instance": 4194303, "name": "A"}`,
    `{"instance": 1, "name": ""}`,
    `{"instance": 1, "name": "A", "relinquish_default": 100.5}`,
    `{"instance": 1, "name": "A", "stroke_seconds": 0}`,
    `{"instance": 1, "name": "A", "cov_increment": -1}`,
    `{"instance": 1, "name": "A", "fail_position": 101}`,
    `{"instance": 1, "name": "A", "fail_position": -1}`,
    `{"instance": 1, "name": "A", "spring_seconds": 0}`,
    `{"instance": 1, "name": "A", "spring_seconds": 1000001}`,
  )
  expect with_dampers(damper) fails json.Error { .. }
}
