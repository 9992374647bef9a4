test "a use in braces stays below its setting" {
  expect sorted(["PORT=5432", "HOST=db", `DB_URL=pg://${HOST}:${PORT}`, "APP=shop"])
    == ["APP=shop", "HOST=db", "PORT=5432", `DB_URL=pg://${HOST}:${PORT}`]
}

test "a line that begins with export sets its name, and sorts by it" {
  url: Text = `export DB_URL=pg://$HOST:${PORT}`
  expect sorted(["export PORT=5432", "HOST=db", url, "export APP=shop"])
    == ["export APP=shop", "HOST=db", "export PORT=5432", url]
}
