import codec
import sha256
import ./words { show }

// All that a dream takes from the list: each word, with its noun and its picture.
fn fingerprint(edition: Edition) -> Text {
  entries = gentle.all.filter(entry => edition.has(entry.word))
  lines = entries.map(entry => "{show(entry.word)}, {entry.noun}, {entry.motif.name}")
  "{lines.size} words, {codec.hex(sha256.sha256(lines.sorted().join("\n")))[..16]}"
}

// If this fails, don't record a new answer for an old edition: saved dreams would change or vanish.
// To add gentle words, add an edition that names them.
test "an edition never changes" {
  expect Edition.all.map(fingerprint)
    == ["294 words, 0691382518d90284", "301 words, cb45b2a3b2910620"]
}
