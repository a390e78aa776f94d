// Files that change during a run, and reads and writes that fail.
import sim
import tasks
import server/scenarios { CommandResult, run_command, write_file }
import ../main { body, header, plan_command, refused, run_with, with_tool }

// Plans while a file is saved over, just before the program's nth file operation. It's none if
// there aren't that many.
fn plan_during_save(n: Int, file: Str, before: Str, after: Str) -> CommandResult? {
  write_file(file, before)
  _ = tasks.sleep(1s)
  (done, save) = sim.pause_at_file_operation(
    n,
    1m,
    () => run_command(plan_command),
    _ => write_file(file, after),
  )
  if save is none { none } else { done }
}

test "a survey that's saved at any point in a run is refused, or only the new one is read"
    with scenarios {
  after = each(
    header + body.replace("500", "530"),
    header + body + "\n1300,400,0,30,90",
    header + body.replace("999.99,500,0,30,90\n", ""),
    header + body.replace("480", "bad"),
    header + body.replace("1100", "1300"),
    header.replace("_m", "_x") + body,
    "",
  )

  with_tool(() => {
    fresh = run_with(plan_command, "survey", after)
    var n = 1
    while plan_during_save(n, "survey", header + body, after) == fresh { n += 1 }

    // By then it has only opened the file, and asked for its size and time.
    expect n == 3
    while plan_during_save(n, "survey", header + body, after) is some(done) {
      expect done == refused("survey: the file changed while it was being read")
      n += 1
    }
  })
}

test "drains that are saved at any point in a run are never a mixture" with scenarios {
  (before, after) = ("distance_m,id\n1000,0007\n", "id,distance_m\n0009,1100\n")
  with_tool(() => {
    plans = [run_with(plan_command, "drains", before), run_with(plan_command, "drains", after)]
    var n = 1
    while plan_during_save(n, "drains", before, after) is some(done) {
      expect plans.has(done)
      n += 1
    }

    expect n > 1
  })
}

test "a failed read, a failed write or a kill never passes for a whole plan" with scenarios {
  with_tool(() => {
    whole = run_command(plan_command)
    done = simulate(() => run_command(plan_command))
    if done.stderr.starts_with("trailwork: the output is incomplete") {
      expect done.exit_code == 3 and whole.stdout.starts_with(done.stdout)
    } else if done.stderr.starts_with("trailwork: ") {
      expect (done.exit_code, done.stdout) == (1, "")
    } else if done.exit_code == 137 {
      expect whole.stdout.starts_with(done.stdout)
    } else {
      expect done == whole
    }
  })
}
