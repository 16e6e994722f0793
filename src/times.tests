fn in_utc(text: Str) -> Text? { "{try Time.read(text)}" }

test in_utc {
  "2027-06-12T19:30:00+01:00" => "2027-06-12T18:30:00Z"
  "2027-06-13T00:10:00+05:45" => "2027-06-12T18:25:00Z"
  "1970-01-01T00:00:00Z"      => "1970-01-01T00:00:00Z"
  "2999-12-31T23:59:00Z"      => "2999-12-31T23:59:00Z"
  "1969-12-31T23:59:00Z"      => none
  "3000-01-01T00:00:00Z"      => none
  "2027-06-12T19:30:01Z"      => none
  "2027-06-12T19:30:00.5Z"    => none
  "2027-06-12T19:30:00"       => none
  "19:30"                     => none
}
