// Helpers for running the real main on a simulated machine. This file has no tests of its own.
import server/scenarios { CommandResult, run_command }
import ./helpers { small }
import ./main

// Frees the middle one of three blocks, and then allocates one that's too large for the hole.
pub const holed = "a 0x10 100\na 0x20 200\na 0x30 100\nf 0x20\na 0x40 300\n"

pub const churn: Str = embed "../test/data/churn.trace"

pub fn with_tool(scene: fn()) {
  scenarios.run(main.main, autostart: false, files: [("holed", holed), ("small", small)], scene)
}

// Also learns the model "shared", with measures.
pub fn with_measures(scene: fn()) {
  with_tool(() => {
    expect run_command("learn - --measures -o shared", input: churn) == CommandResult {}
    scene()
  })
}

pub fn refusal(message: Str) -> CommandResult {
  CommandResult { exit_code: 2, stderr: "heapsynth: {message}\n" }
}
