// The tests in commands/ run the real main on a simulated machine, by these helpers.
import server/scenarios { CommandResult, read_file_bytes, write_file }

const example_parts: [u8] = embed "../example/parts.csv"
pub const header = "name,length,width,value,grain\n"
pub const build_example = "build parts.csv --largest 900x500 --kerf 3.2 --out t"

pub fn with_tool(scene: fn()) {
  scenarios.run(main, autostart: false, files: [("parts.csv", example_parts)], scene)
}

pub fn refusal(message: Str) -> CommandResult {
  CommandResult { exit_code: 1, stderr: "offcut: {message}\n" }
}

// Flips a bit just before the last checksum, which only the largest offcuts' plans need.
pub fn damage_table() {
  var contents = read_file_bytes("t") else panic("the table was built")
  contents[contents.size - 5] ^= 1
  write_file("t", contents)
}

pub const damaged = refusal("t: the table is damaged, so build it again")

pub fn dollars(cents: Int) -> Text { "{cents / 100}.{(cents % 100).zero_pad(2)}" }
