expect whole_percent(404, 1000) == "40%"
expect whole_percent(405, 1000) == "41%"
expect whole_percent(29, 200) == "15%"  // As floats, 29 / 200 * 100 is just under 14.5.
expect whole_percent(each(0, 1), 201) == "<1%"
expect whole_percent(1, 200) == "1%"
expect whole_percent(198, 199) == "99%"
expect whole_percent(each(199, 200), 200) == ">99%"
expect whole_percent(Int.max_value() / 2, Int.max_value()) == "50%"
