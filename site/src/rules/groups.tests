test "each kind of user is in exactly one group" (
  device: Device,
  region: Region,
  connection: Connection,
) {
  names = Segment { device, region, connection }.groups().map(group => "{group.name}")
  expect names == ["{device.name}_{region.name}_{connection.name}"]
}

test "a trait that's left open matches any group" {
  expect Segment {}.groups().size == 12
  expect Segment { device: :phone, region: :asia }.groups() == [:phone_asia_fast, :phone_asia_slow]
}
