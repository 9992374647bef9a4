test "a use in braces stays below its setting" {
  expect sorted(["PORT=5432", "HOST=db", `DB_URL=pg://${HOST}:${PORT}`, "APP=shop"])
    == ["APP=shop", "HOST=db", "PORT=5432", `DB_URL=pg://${HOST}:${PORT}`]
}

test "a line that begins with export sets its name, and sorts by it" {
  url: Text = `export DB_URL=pg://$HOST:${PORT}`
  expect sorted(["export PORT=5432", "HOST=db", url, "export APP=shop"])
    == ["export APP=shop", "HOST=db", "export PORT=5432", url]
}

test "blank lines keep their gaps" {
  expect sorted(["Z=1", "", "B=$Z", "", "A=2"]) == ["A=2", "", "Z=1", "", "B=$Z"]
}

// Any file in the forms that README.md says the example reads. The names are few, so that they
// repeat, and some begin with another, or with `export`.

type Name = Int where 0 <= it < 6
type Piece = literal(Name) | plain(Name) | braced(Name)
type Line = blank | comment(Name) | setting(Setting)
data Setting { is_exported: Bool, name: Name, value: List<Piece> }

const spellings: List<Text> = ["A", "A1", "A_B", "_b", "export", "exports"]

fn written(line: Line) -> Text {
  match line {
    :blank => ""
    :comment(name) => "#{spellings[name]}=off"
    :setting(setting) => {
      prefix = if setting.is_exported { "export " } else { "" }
      "{prefix}{spellings[setting.name]}={setting.value.map(written_piece).join("")}"
    }
  }
}

fn written_piece(piece: Piece) -> Text {
  match piece {
    :literal(name) => ":{spellings[name]}="
    :plain(name) => "${spellings[name]}"
    :braced(name) => "$\{{spellings[name]}}x"
  }
}

// Returns each name's last value, as a shell would work it out. Only a hash of the value is kept,
// since one that's built from itself may double on every line.
fn meaning(file: [Line]) -> List<Int> {
  var values = List.filled_by(spellings.size, name => 100 + name)
  for line in file {
    :setting(setting) = line else continue
    var value = 1
    for piece in setting.value {
      value = (value * 1_009 + match piece {
        :literal(name) => name
        :plain(name) | :braced(name) => values[name]
      }) % 1_000_000_007
    }

    values[setting.name] = value
  }

  values
}

// Sorts a file as text, and reads the output back.
fn sorted_file(file: [Line]) -> List<Line> {
  lines = file.map(written)
  output = sorted(lines)
  expect output.sorted() == lines.sorted()
  output.map(line => file[lines.find(line) else panic("the lines are the same")])
}

test "sorting leaves every name with the value that it had" (file: List<Line>) {
  expect meaning(sorted_file(file)) == meaning(file)
}

test "any use keeps its side of any setting of its name" {
  (used, other) = (Name(each(0..6)), Name(each(0..6)))
  value: List<Piece> = [each(Piece.plain(used), Piece.braced(used))]
  user: Line = :setting(Setting { is_exported: each(false, true), name: other, value })
  setter: Line = :setting(Setting { is_exported: each(false, true), name: used, value: [] })
  file: List<Line> = each([setter, user], [user, setter])
  expect sorted_file(file) == file
}

test "settings that use no name are sorted by name" (drawn: List<(Bool, Name)>) {
  settings = drawn.map(((is_exported, name)) => Setting { is_exported, name, value: [] })
  expect sorted_file(settings.map(setting => Line.setting(setting)))
    == settings.sorted_by(setting => spellings[setting.name]).map(setting => Line.setting(setting))
}
