test "a line that begins with a tab stays with its setting" {
  expect sorted(["[server]", "port = 80", "hosts = alpha,", "\tbeta"])
    == ["[server]", "hosts = alpha,", "\tbeta", "port = 80"]
}

test "a list's closing bracket stays with its setting" {
  expect sorted(["[server]", "port = 80", "hosts = [", " 1,", "]"])
    == ["[server]", "hosts = [", " 1,", "]", "port = 80"]
}

test "the last setting of a name stays last" {
  expect sorted(["port = 90", "port = 80", "host = a"]) == ["host = a", "port = 90", "port = 80"]
}

// Any file in the forms that README.md says the example reads. The names are few, so that they
// repeat, and some begin with another.

type Name = Int where 0 <= it < 4
type Digit = Int where 0 <= it <= 9
type Mark = Int where 0 <= it < 4
type Rest = Int where 0 <= it < 4

// A line that continues a value, and what's just above it.
data More { has_blank: Bool, has_comment: Bool, mark: Mark, rest: Rest }
data Setting { has_comment: Bool, name: Name, is_spaced: Bool, value: Digit, more: List<More> }

const spellings: List<Text> = ["a", "a-b", "a1", "b"]
const marks: List<Text> = [" ", "\t", "]", "}"]
const rests: List<Text> = [",", "[1]", "a = 1", "# no"]

fn written(setting: Setting) -> List<Text> {
  var lines = List<Text>()
  if setting.has_comment { lines.push("# About {spellings[setting.name]}.") }
  sign = if setting.is_spaced { " = " } else { "=" }
  lines.push("{spellings[setting.name]}{sign}{setting.value}")
  for more in setting.more {
    if more.has_blank { lines.push("") }
    if more.has_comment { lines.push("# Inside.") }
    lines.push(marks[more.mark] + rests[more.rest])
  }

  lines
}

fn written_file(sections: [List<Setting>]) -> List<Text> {
  var lines = List<Text>()
  for number, settings in sections {
    lines.append(["[part{9 - number}]"] + settings.flat_map(written) + [""])
  }

  lines
}

// The last setting of a name is the one that counts, so those have to keep their order.
test "each section has the same whole settings, by name and then as they were" (
  sections: List<List<Setting>>,
) {
  expected = sections.map(settings => settings.sorted_by(setting => spellings[setting.name]))
  expect sorted(written_file(sections)) == written_file(expected)
}
