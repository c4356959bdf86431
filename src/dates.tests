import json

fn rewritten(text: Str) -> Text? { format(try json.try_decode<Date>(json.quote(text))) }

test rewritten {
  "2026-11-05T09:30:00.1234567+01:00" => "2026-11-05T08:30:00.123456Z"
  "0000-01-01T00:00:00Z"              => "0000-01-01T00:00:00.000Z"
  "0000-01-01T00:00:00.999999+00:01"  => "0000-01-01T00:00:00.999999+00:01"
  "0000-01-01T00:00:00+23:59"         => "0000-01-01T00:00:00.000+23:59"
  "9999-12-31T23:59:59.999999Z"       => "9999-12-31T23:59:59.999999Z"
  "9999-12-31T23:59:60Z"              => "9999-12-31T23:59:00.000-00:01"
  "9999-12-31T23:59:59.999999-23:59"  => "9999-12-31T23:59:59.999999-23:59"
  "+010000-01-01T23:59:00Z"           => none
}
