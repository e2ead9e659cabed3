fn first_number(text: Str) -> Text {
  var input = scan.new(text)
  if skip_number(edit input) { input.text_since(0) } else { "" }
}

test first_number {
  "1,200,2 m" => "1,200,2"
  "1.2.3-4"   => "1.2.3"
  "7, 5 km"   => "7"
  "1:30,200"  => "1:30"
  "1,5:00,2"  => "1,5:00"
  "20:"       => "20"
  ".5"        => ""
}

test flaw {
  "1,200,000" => none
  "1,200.5"   => none
  "7,5"       => some(:misplaced_comma)
  "0,400"     => some(:misplaced_comma)
  "1200,800"  => some(:misplaced_comma)
  "1.5,000"   => some(:misplaced_comma)
  "1,2:0"     => some(:misplaced_comma)
}

test flaw_in_length {
  "99,999", true   => none
  "1.250", false   => none
  "1,500", false   => some(:comma_outside_meters)
  "100,000", true  => some(:comma_in_large_meters)
  "99,999.0", true => some(:point_in_meters)
  "1.0005", false  => some(:too_many_decimals)
  "1.2.3", false   => some(:too_many_decimals)
}
