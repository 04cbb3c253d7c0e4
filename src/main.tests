// Runs the real main on a simulated machine. The tests in command/ use this too.
import server/scenarios { start_command }

pub fn with_tool(scene: fn()) {
  files = [("die", "results 1 to 6\nreturn bits(8) % 6 + 1\n")]
  scenarios.run(main, autostart: false, files: files.map(x => (x.0, x.1.bytes)), scene)
}

pub const remainder = "const n = 6\nresults 0 to n - 1\nreturn bits(8) % n\n"

test "a reader that goes away ends the tool with 141" with scenarios {
  with_tool(() => {
    process = start_command("die")
    process.close_output()
    expect process.wait_for_exit(1m) == 141
  })
}
