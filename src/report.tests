test "up to five names are suggested, and none for a blank" {
  ranks: List<Name> = List.filled_by(6, at => "Site {at}")
  expect unknown_rank(ranks, "site")
    == "there's no rank called 'site'. Did you mean Site 0 or Site 1 or Site 2 or Site 3 or Site 4?"
  expect unknown_rank(ranks, " ") == "there's no rank called ' '"
}
