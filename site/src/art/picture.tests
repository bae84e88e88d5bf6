test "each motif has a picture of its own" {
  for motif in Motif.all {
    expect Motif.all.filter(other => drawing_of(other) == drawing_of(motif)) == [motif]
  }
}
