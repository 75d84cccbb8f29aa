test "a dossier survives being saved, however little of it is filled in" (dossier: Dossier) {
  expect json.try_decode<Dossier>(json.encode(dossier)) == dossier
}
