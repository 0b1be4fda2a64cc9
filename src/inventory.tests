fn line_of(number: Str, unit: Str) -> Text {
  Address { number, street: "Elm St", unit, city: "Alder" }.line()
}

test line_of {
  "16", ""      => "16 Elm St"
  "16", "Apt 2" => "16 Elm St, Apt 2"
  "", "Barn"    => "Elm St, Barn"
  "", ""        => "Elm St"
}
