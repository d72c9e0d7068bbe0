import ./land { Clearing }

fn burned_in(year: Int) -> Text {
  describe_ground(Plot { clearing: Clearing { cause: :fire, from: 1930, until: 1937 } }, year)
}

test burned_in {
  1929 => "Old woods"
  1930 => "Burned ground since 1930"
  1936 => "Burned ground since 1930"
  1937 => "Woods, growing back since 1937"
}

expect describe_ground(Plot { clearing: Clearing { cause: :farm, from: long_ago } }, 1900)
  == "Farmland"
