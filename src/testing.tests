// Helpers for tests that check a whole tutorial against the example's tool.
import ./checker
import ./description
import ./report

pub const cloud_json: [u8] = embed "../examples/cloud.json"

// Returns the lines of the report, without the file's name.
pub fn findings_in(source: Str) -> List<Text> {
  outcome = checker.check(description.parse(cloud_json), source)
  report.format("", source, outcome.findings).lines().map(line => copy line[1..])
}

// The commands begin on line 2.
pub fn script(commands: Str) -> Text { "```bash\n{commands}\n```\n" }
