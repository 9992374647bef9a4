// A program that uses the package. It checks a settings file, and then prints it sorted.
import blocksort { Kind, Tag }

const settings = """
  [server]
  # Seconds before an idle client is dropped.
  timeout = 30
  limits \{
    uploads = 4
    # In megabytes.
    body = 16
  }

  hosts = alpha,
    + beta

  [log]
  level = warn
  format = json
  """

// A setting is `name = value`, or `name {` with settings indented below it. A line continues one if
// it begins with `}` or `+`, or has no `=` or `{`, as a list's item or its `]` does.
fn classify(line: Str) -> Tag {
  text = line.trim_start()
  kind: Kind = match text.get(0) {
    none => :spacer
    some('[') => :barrier
    some('#') => :note
    some('}' | '+') => :continuation
    else => if text.has('=') or text.has('{') { :entry } else { :continuation }
  }

  Tag { kind, depth: line.size - text.size }
}

fn name_of(line: Str) -> Str { line.trim_start().cut(' ').0 }

fn main() {
  lines = settings.lines()
  for found in blocksort.check(lines, classify, name_of) {
    (first, second) = (lines[found.first.entry], lines[found.second.entry])
    Console.print(
      "line {found.second.entry + 1}: {name_of(second)} should come before {name_of(first)}"
    )
  }

  Console.print("")
  for line in blocksort.sort(lines, classify, name_of) { Console.print(line) }
}
