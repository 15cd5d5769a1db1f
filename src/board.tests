expect season_of(0) == Season { year: 1970, quarter: 1 }
expect season_of(253_402_300_799) == Season { year: 9999, quarter: 4 }

test "a season changes at midnight UTC on the first day of a quarter" {
  for (start, last_season, season) in [
    (1_830_297_600, (2027, 4), (2028, 1)),
    (1_838_160_000, (2028, 1), (2028, 2)),
    (1_846_022_400, (2028, 2), (2028, 3)),
    (1_853_971_200, (2028, 3), (2028, 4)),
  ] {
    expect season_of(start - 1) == Season { year: last_season.0, quarter: last_season.1 }
    expect season_of(start) == Season { year: season.0, quarter: season.1 }
  }
}
