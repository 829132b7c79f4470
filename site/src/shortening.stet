// Fits a name into a few lines, so that it can't be taken for any of the others.
import unicode

// `tip` is the whole name, if the lines leave some of it out.
pub data Label { lines: List<Text>, tip: Text? = none }

// The label for one of `names`. `fits` says whether some text fits on a line.
pub fn label(names: [Text], place: Int, most_lines: Int, fits: fn(Str) -> Bool) -> Label {
  name = names[place]
  whole = wrap(name, fits)
  if whole.size <= most_lines { return Label { lines: whole } }

  letters = letters_of(name)
  others = (names[..place] + names[place + 1..]).map(other => other.replace(" ", ""))
  var kept = List.filled(letters.size, true)
  for at in least_telling_first(letters, others) {
    kept[at] = false
    if could_be_any(runs(letters, kept), others) {
      kept[at] = true
    } else {
      lines = wrap(runs(letters, kept).join("…"), fits)
      if lines.size <= most_lines { return Label { lines, tip: name } }
    }
  }

  // What tells this name from the others is too long to show, so its place has to.
  for size in reverse 0..letters.size {
    lines = wrap("#{place + 1} {letters[..size].join("").trim()}…", fits)
    if lines.size <= most_lines { return Label { lines, tip: name } }
  }

  Label { lines: ["#{place + 1}…"], tip: name }
}

fn letters_of(text: Str) -> List<Text> { unicode.graphemes(text).list().map(it => Text(it)) }

fn ends_a_word(letter: Str) -> Bool { letter is " " | "-" }

// A line ends with a word if it can, and keeps the space after that.
fn wrap(text: Str, fits: fn(Str) -> Bool) -> List<Text> {
  letters = letters_of(text)
  var lines = List<Text>(), from = 0
  while from < letters.size {
    var to = from + 1
    while to < letters.size and fits(letters[from..=to].join("").trim()) { to += 1 }
    if to < letters.size
        and letters[from..to].find_last_where(it => ends_a_word(it)) is some(last) {
      to = from + last + 1
    }

    lines.push(letters[from..to].join(""))
    from = to
  }

  lines
}

// The text between the cuts. It's empty before a cut at the start, and after one at the end.
fn runs(letters: [Text], kept: [Bool]) -> List<Text> {
  var found: List<Text> = [""]
  for at, letter in letters {
    if kept[at] {
      found[found.size - 1] += letter
    } else if at == 0 or kept[at - 1] {
      found.push("")
    }
  }

  found.map(run => Text(run.trim()))
}

// Whether filling in the cuts could give one of `others`. Spaces don't count, since one at the end
// of a line can't be seen.
fn could_be_any(shown: [Text], others: [Text]) -> Bool {
  parts = shown.map(run => run.replace(" ", ""))
  others.any(other => {
    var rest = other.strip_prefix(parts[0]) else return false
    for part in parts[1..parts.size - 1] { rest = rest.cut_text(part).1 else return false }
    rest.ends_with(parts[parts.size - 1])
  })
}

// The letters' places from the end, but with the words that tell the name from the others last.
// That keeps "no. 12" from being cut down to "2".
fn least_telling_first(letters: [Text], others: [Text]) -> List<Int> {
  var is_telling = List.filled(letters.size, true), end = letters.size
  for start in reverse 0..letters.size {
    if start > 0 and not ends_a_word(letters[start - 1]) { continue }
    is_telling[start..end].fill(false)
    if could_be_any(runs(letters, is_telling), others) { is_telling[start..end].fill(true) }
    end = start
  }

  List.filled_by(letters.size, at => at).sorted_by(at => (is_telling[at], -at))
}
