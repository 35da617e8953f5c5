expect percent(0, 10) == "<0.1%"
expect percent(9, 10_000) == "<0.1%"
expect percent(1, 1000) == "0.1%"
expect percent(2, 3) == "66.7%"
expect percent(999, 1000) == "99.9%"
expect percent(9999, 10_000) == ">99.9%"

expect likely_places([0, 1, 0]) == "2"
expect likely_places([10, 40, 40, 10]) == "2-3"
expect likely_places([11, 39, 39, 11]) == "1-4"
