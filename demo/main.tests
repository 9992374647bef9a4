import system { FakeLog, FakeStdout }

test "the demo reports each section, and prints the sorted settings" {
  var stdout = FakeStdout.new()
  with Console = edit stdout, Log = FakeLog.new() { main() }
  expect stdout.out.utf8_lossy() == """
    line 4: limits should come before timeout
    line 15: format should come before level

    [server]
    hosts = alpha,
      + beta
    limits \{
      # In megabytes.
      body = 16
      uploads = 4
    }

    # Seconds before an idle client is dropped.
    timeout = 30

    [log]
    format = json
    level = warn

    """
}

test "a value over several lines stays whole and in its order" {
  indent = each("  ", "\t")
  hosts: List<Text> = each(
    ["hosts = [", "{indent}beta,", "{indent}alpha,", "]"],
    ["hosts = gamma,", "{indent}beta,", "{indent}alpha"],
  )
  port: List<Text> = ["port = 80"]
  expect blocksort.sort(port + hosts, classify, name_of) == hosts + port
}
