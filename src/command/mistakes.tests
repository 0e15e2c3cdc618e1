// Mistakes in the description and on the command line.
import server/scenarios { CommandResult, run_command }
import ../main { with_files }
import ../samples { jammed, slow_quay }

test "each mistake has its message and exit code" with scenarios {
  with_files([("jammed", jammed), ("bad", jammed.replace("block 60", "block sixty"))], () => {
    expect run_command("bad") == CommandResult {
      exit_code: 1,
      stderr: "greenwave: bad:11: `block` has to be a whole number from 30 to 100000\n",
    }

    expect run_command("x")
      == CommandResult { exit_code: 2, stderr: "greenwave: \"x\": no such file or folder\n" }
    expect run_command("jammed --rounds 0").exit_code == 2
    expect run_command("--help").stdout.contains("usage")
  })
}

test "a one-way avenue can't be described as such" with scenarios {
  with_files([("avenue.txt", slow_quay.replace("westbound\n", "westbound   none\n"))], () => {
    expect run_command("avenue.txt -q") == CommandResult {
      exit_code: 1,
      stderr: "greenwave: avenue.txt:11: a block leads here, so it can't be `none`\n",
    }
  })
}
