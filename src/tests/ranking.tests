// What `rank` prints, and the thresholds for worn tread.
import server/scenarios { CommandResult, run_command }
import ../main { rank_command, ranking, with_tool }

test "rank" with scenarios {
  with_tool(() => {
    expect run_command(rank_command) == CommandResult { stdout: ranking }
    expect run_command("{rank_command} --steep 12 --fall-line 45").stdout
      .contains("\n2,1100.00,1200.00,320.00,12.000,0.00,100.00,100.00\n")
  })
}
