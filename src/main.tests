// These tests run the real main on a simulated machine.
import server/scenarios { CommandResult, run_command }

// Frees the middle one of three blocks, and then allocates one that's too large for the hole.
const holed = "a 0x10 100\na 0x20 200\na 0x30 100\nf 0x20\na 0x40 300\n"

fn with_tool(scene: fn()) {
  scenarios.run(main, autostart: false, files: [("holed", holed)], scene)
}

fn refusal(message: Str) -> CommandResult {
  CommandResult { exit_code: 2, stderr: "heapsynth: {message}\n" }
}

test "replay measures a file or standard input" with scenarios {
  // In first fit, the blocks take 112 + 208 + 112 + 304 bytes, and one sample of four has a hole.
  // By class, they take slabs of 256 x 112, 128 x 224 and 64 x 320 bytes, and the second is given
  // back before the third is made. The samples have 255, 382, 381 and 317 holes, with 28,560,
  // 57,008, 56,896 and 48,608 bytes.
  measures = """
    peak live bytes               500
    first-fit peak use            736
    first-fit bytes in holes       52
    first-fit mean hole size      208
    size-class peak use        57,344
    size-class bytes in holes  47,768
    size-class mean hole size     144
    """
  expected = CommandResult { stdout: "{measures}\n" }
  with_tool(() => {
    expect run_command("replay holed") == expected
    expect run_command("replay -", input: holed) == expected
  })
}

test "unmatched frees get a warning" with scenarios {
  with_tool(() => {
    expect run_command("replay -", input: "f 1\n{holed}f 2\n") == CommandResult {
      stdout: run_command("replay holed").stdout,
      stderr: "heapsynth: -: unmatched frees skipped: 2\n",
    }
  })
}

test "a trace that can't be read is refused, without quoting it" with scenarios {
  with_tool(() => {
    expect run_command("replay x") == refusal("\"x\": no such file or folder")
    expect run_command("replay -", input: "a 0xbeef 1 secret\na 0xbeef 1 secret\n")
      == refusal("\"-\", line 2: this address is allocated already, so a free is missing")
  })
}
