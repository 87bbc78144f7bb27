const readme: Str = embed "../README.md"
const source: Str = embed "safeguards.stet"

test "the README shows this module" {
  (_, some(code)) = source.cut('\n') else panic("it has a heading")
  expect readme.contains("```stet\n{code}```")
}
