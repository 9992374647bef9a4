test "a line that begins with a tab stays with its setting" {
  expect sorted(["[server]", "port = 80", "hosts = alpha,", "\tbeta"])
    == ["[server]", "hosts = alpha,", "\tbeta", "port = 80"]
}

test "a list's closing bracket stays with its setting" {
  expect sorted(["[server]", "port = 80", "hosts = [", " 1,", "]"])
    == ["[server]", "hosts = [", " 1,", "]", "port = 80"]
}
