fn shown(text: Str, degrees: Degrees) -> Text { (parse(text) else return "none").written(degrees) }

test shown {
  "350°F", :fahrenheit  => "350°F"
  "350 F", :celsius     => "175°C (350°F)"
  "238 °F", :celsius    => "114°C (238°F)"
  "0F", :celsius        => "-18°C (0°F)"
  "200C", :fahrenheit   => "390°F (200°C)"
  "37 C", :fahrenheit   => "99°F (37°C)"
  "350", :celsius       => "none"
  "vitamin C", :celsius => "none"
}
