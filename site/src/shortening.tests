fn labels_for(names: [Text], width: Int, most_lines: Int) -> List<Label> {
  List.filled_by(
    names.size,
    place => label(names, place, most_lines, line => line.char_count() <= width),
  )
}

fn shown(names: [Text], width: Int, most_lines: Int) -> List<Text> {
  labels_for(names, width, most_lines).map(it => it.lines.map(line => Text(line.trim())).join("/"))
}

expect shown(["Let-down tank 1", "Mill"], 8, 2) == ["Let-down/tank 1", "Mill"]
expect shown(["Stainless bead mill", "Tank"], 10, 1) == ["Stainless…", "Tank"]
expect shown(["Disperser no. 1", "Disperser no. 12"], 10, 1) == ["Disperse…1", "Dispers…12"]
expect shown(["Jacketed east mixer", "Jacketed west mixer"], 10, 1) == ["Jack…east…", "Jack…west…"]
expect shown(["mmmmmmmmmm", "mmmmmmmmmmm"], 8, 1) == ["#1 mmmm…", "#2 mmmm…"]

// There are few pieces, so that names are often nearly the same.
table Piece | text: Str {
  tank      | "Tank"
  long      | "Disperser"
  one       | "1"
  two       | "2"
  space     | " "
  dash      | "-"
}

type Width = Int where 5 <= it <= 14
type Lines = Int where 1 <= it <= 3

test "labels fit, differ, and are only cut if they have to be" (
  start: List<Piece>,
  middles: List<List<Piece>>,
  end: List<Piece>,
  width: Width,
  most_lines: Lines,
) {
  var names = List<Text>()
  for middle in middles[..min(16, middles.size)] {
    pieces = start[..min(3, start.size)] + middle + end[..min(3, end.size)]
    name = Text(pieces.map(piece => piece.text).join("").first_bytes(40).trim())
    if name != "" and not names.has(name) { names.push(name) }
  }

  found = labels_for(names, width, most_lines)
  expect Set.of(found.map(it => it.lines.join(""))).size == names.size
  for place, it in found {
    expect it.lines.size <= most_lines and it.lines.all(line => line.trim().char_count() <= width)
    if it.tip is none {
      expect it.lines.join("") == names[place]
    } else {
      expect it.tip == names[place]
        and it.lines.join("").contains("…")
        and names[place].size > width
    }
  }
}
