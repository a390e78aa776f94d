// What `rank` prints, and the thresholds for worn tread.
import server/scenarios { CommandResult, run_command, write_file }
import ../main { header, output_of, rank_command, ranking, with_tool }

test "rank" with scenarios {
  with_tool(() => {
    expect run_command(rank_command) == CommandResult { stdout: ranking }
    expect run_command("{rank_command} --steep 12 --fall-line 45").stdout
      .contains("\n2,1100.00,1200.00,320.00,12.000,0.00,100.00,100.00\n")
  })
}

test "tread at exactly --steep isn't steep, but at exactly --fall-line it's worn" with scenarios {
  with_tool(() => {
    write_file(
      "survey",
      header + "300,125,315,20,0\n200,125,315,20,0\n100,112,314.9,20,0\n0,100,270,20,0\n",
    )
    write_file("drains", "distance_m\n2e+02\n100\n100.00\n0\n")
    expect output_of("{rank_command} --steep 12 --fall-line 45") == """
      rank,from_m,to_m,risk,climb_m,steep_m,fall_line_m,worn_m
      1,100.00,200.00,230.00,13.000,100.00,0.00,100.00
      2,200.00,300.00,200.00,0.000,0.00,100.00,100.00
      3,0.00,100.00,120.00,12.000,0.00,0.00,0.00

      """
  })
}
