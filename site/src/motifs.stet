// The bureau has no artwork on file, so a sketch takes its picture from a word in the design's
// name.
import icons
import text_search

table Motif  | picture: icons.Drawing | nouns: Str {
  bird       | icons.bird             | "bird frigatebird tropicbird seabird tern petrel gull albatross"
  fish       | icons.fish             | "fish sailfish parrotfish marlin tuna shark whale dolphin"
  boat       | icons.sailboat         | "schooner sloop boat longboat canoe regatta"
  ship       | icons.ship             | "ship steamer packet ferry"
  crown      | icons.crown            | "king queen jubilee coronation"
  palm       | icons.tree_palm        | "palm coconut island"
  flower     | icons.flower           | "flower hibiscus orchid lily"
  mountain   | icons.mountain         | "peak mountain volcano"
  shell      | icons.shell            | "shell conch nautilus"
  fort       | icons.castle           | "fort castle"
  church     | icons.church           | "church cathedral"
  lighthouse | icons.tower_control    | "light lighthouse"
  harbor     | icons.anchor           | "harbor harbour anchor"
  plane      | icons.plane            | "plane airmail"
  turtle     | icons.turtle           | "turtle tortoise"
  map        | icons.map              | "map chart"
  compass    | icons.compass          | "compass"
}

pub fn picture_for(design: Str) -> icons.Drawing {
  // The last noun usually names the subject, as in "Queen Conch".
  var chosen = Motif.compass
  for word in text_search.fold(design).words() {
    chosen = Motif.all.first_where(motif => motif.is_named_by(word)) else chosen
  }

  chosen.picture
}

fn Motif.is_named_by(self, word: Str) -> Bool {
  @nouns.words().any(noun => word == noun or word == "{noun}s")
}
