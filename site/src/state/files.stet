// Saves the show in a file, and opens such a file again.
import json
import widgets/toasts
import ../rules/show { Show }
import ./shelf
import ./studio

// This is several times the size of any show's file, and keeps a recording from being read as one.
const largest_file = 20_000_000

pub fn save() {
  Files.download(Files.from_bytes("radio-show.json", "application/json", json.encode(studio.show)))
}

pub action open_file(file: File) {
  restart if running

  text = if Files.size(file) <= largest_file { await Files.read_text(file) } else { none }
  match json.try_decode<Show>(text else "") {
    some(show) => shelf.open(show, Files.name(file))
    none =>
      toasts.show("“{Files.name(file)}” isn’t a show that was saved from this page.", kind: :error)
  }
}
