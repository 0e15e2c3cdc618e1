// Mistakes in the description and on the command line.
import server/scenarios { CommandResult, run_command }
import ../main { with_files }
import ../samples { jammed }

test "each mistake has its message and exit code" with scenarios {
  with_files([("jammed", jammed), ("bad", jammed.replace("block 60", "block sixty"))], () => {
    expect run_command("bad") == CommandResult {
      exit_code: 1,
      stderr: "greenwave: bad:11: `block` has to be a whole number from 30 to 100000\n",
    }

    expect run_command("x")
      == CommandResult { exit_code: 2, stderr: "greenwave: \"x\": no such file or folder\n" }
    expect run_command("jammed --rounds 0").exit_code == 2
    expect run_command("--help").stdout.contains("usage")
  })
}
