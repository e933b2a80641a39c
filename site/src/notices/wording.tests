test "a report's figures are put in words" {
  expect describe_report(Report { singers: 1, farther: -1200, street: 0 })
    == "1 singer goes another way, 1,200 m less far on average, and just as much street is used."
  expect describe_report(Report { singers: 20_000, farther: 0, street: 1 })
    == "20,000 singers go another way, 0 m farther on average, and 1 m more street is used."
  expect describe_report(Report { singers: 0, farther: 0, street: 0 }) == "Nobody goes another way."
}

test "a refusal says why" {
  expect describe_refusal(:cuts_off(1), "Ivy Alley")
    == "Ivy Alley has to stay open, or 1 house would be cut off."
  expect describe_refusal(:cuts_off(1230), "That street")
    == "That street has to stay open, or 1,230 houses would be cut off."
  expect describe_refusal(:no_room, "That street").contains("no room for a drift")
  expect describe_refused_put_back(:cuts_off(1))
    == "The gates can't go back while these drifts lie. "
      + "An alley has to stay open, or 1 house would be cut off."
}
