// Carries a scenario in a link. It's encoded only so that a glance doesn't give the answer away.
import codec
import json
import ./scenario { Scenario }

pub fn encode(planted: Scenario) -> Text { codec.base64_url(json.encode(planted)) }

pub fn decode(code: Str) -> Scenario? {
  bytes = try codec.from_base64(code)
  json.try_decode<Scenario>(try bytes.utf8())
}

test "every scenario survives a link" (planted: Scenario) {
  expect decode(encode(planted)) == planted
}

test "a link that was edited to be out of range is refused" {
  expect decode(codec.base64_url(`{"bug":{"percent":100}}`))?.bug.percent == 100
  expect decode(codec.base64_url(`{"bug":{"percent":101}}`)) is none
}
