// Reads a sheet or a key, for the tests of main.

// Returns the text of each of a page's <text> elements, or of those in a part of a page.
pub fn words_in(page: Str) -> List<Str> {
  page.split_text("</text>").filter_map(part => part.cut_last('>').1)
}

// Returns what follows the start of each group that has this role, up to the next one.
fn parts_in(page: Str, role: Str) -> List<Text> {
  page.split_text("<g class=\"{role}\"").list()[1..].map(part => copy part)
}

// Returns the options of the command at the foot of a page.
pub fn foot_of(page: Str) -> Text {
  (_, some(rest)) = page.cut_text(">contours --seed") else panic("the page has a footer")
  "--seed{rest.cut('<').0}"
}

// Returns the heights that are written on a sheet's map.
pub fn labels_in(sheet: Str) -> List<Int> {
  parts_in(sheet, "label").map(label => words_in(label)[0].to_int() else panic("it's a height"))
}

pub fn thin_labels_in(sheet: Str) -> List<Int> {
  labels_in(sheet).filter(meters => meters % 100 != 0)
}

// Returns each trail's name and letter, as a key gives them.
pub fn answers_in(key: Str) -> Text {
  answers = parts_in(key, "answer").map(panel => {
    [trail, answer, ..] = words_in(panel) else panic("a panel has a heading")
    letter = answer.strip_prefix("is profile ") else panic("it names a profile")
    "{trail} {letter}"
  })

  answers.join(", ")
}

// Returns the trails whose shaded stretch has this name in a key.
pub fn trails_tagged(key: Str, name: Str) -> List<Text> {
  parts_in(key, "answer")
    .filter(panel => parts_in(panel, "fold").any(fold => words_in(fold)[0] == name))
    .map(panel => "{words_in(panel)[0]}")
}

// Returns each decoy's letter and caption in a key.
pub fn captions_in(key: Str) -> List<Text> {
  parts_in(key, "decoy").map(note => {
    [letter, caption, ..] = words_in(note) else panic("a decoy has a heading")
    "{letter}: {caption}"
  })
}
