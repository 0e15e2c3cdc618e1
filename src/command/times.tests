// `--from` and `--to`.
import server/scenarios { CommandResult, run_command }
import ../main { prints, with_files }
import ../samples { jammed, slow_quay, slow_quay_timings }

test "a run may cover just part of the file's times" with scenarios {
  with_files([("jammed", jammed)], () => {
    result = run_command("jammed --from 8:01 --to 8:03 --rounds 1 --plans 1")
    lines = result.stdout.lines()
    expect lines[0] == "Best of 1 plan for 08:01 to 08:03"
    expect lines[2].starts_with("Vehicles: 59.0 arrived")  // 30 + 15 + 4 + 10
    for span in ["--from 7:59", "--to 8:05", "--from 8:04", "--from 8:02 --to 8:01", "--to noon"] {
      expect run_command("jammed {span}") == CommandResult {
        exit_code: 2,
        stderr: "greenwave: --from and --to have to be times in order, from 08:00 to 08:04\n",
      }
    }
  })
}

test "a run starts with an empty road, whatever had queued before --from" with scenarios {
  quiet_later = slow_quay.replace(" 300\n", " 0\n").replace(" 200\n", " 0\n")
  with_files([("avenue.txt", quiet_later), ("today.txt", slow_quay_timings)], () => {
    expect run_command("avenue.txt --timings today.txt --before today.txt --from 16:30 --to 16:35")
      == prints("slow-quay-empty")
  })
}

test "--to can't be after the last of several periods" with scenarios {
  with_files([("avenue.txt", slow_quay)], () => {
    expect run_command("avenue.txt -q --to 17:11") == CommandResult {
      exit_code: 2,
      stderr: "greenwave: --from and --to have to be times in order, from 16:00 to 17:10\n",
    }
  })
}
