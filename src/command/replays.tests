// What --replay prints.
import server/scenarios { CommandResult }
import ./tool { pass, run_tool }

with scenarios

test "a replay tells one terminal's part in that pass" {
  ann = """
    00:00:00  connected to A at 90.0°
    00:03:00  handed over from A to C at 38.3°
    00:07:00  dropped from C: none in view
    00:08:00  end of the run

    """
  bob = """
    00:00:00  dropped: no free slot
    00:02:00  connected to B at 26.8°
    00:07:00  dropped from B: none in view
    00:08:00  end of the run

    """

  expect run_tool(pass, "--step 1m --slots 1 --duration 8m --replay ann")
    == CommandResult { stdout: ann }
  expect run_tool(pass, "--step 1m --slots 1 --duration 8m --replay bob")
    == CommandResult { stdout: bob }
}

test "a replay says when the cause of an outage changes" {
  stdout = """
    00:00:00  dropped: no free slot
    00:07:00  still dropped: none in view
    00:09:00  end of the run

    """

  expect run_tool(pass, "--step 1m --slots 0 --duration 9m --replay ann")
    == CommandResult { stdout }
}

test "a replay of an unknown terminal is refused" {
  stderr = "handover: terminals.csv has no terminal named cat\n"
  expect run_tool(pass, "--step 1m --slots 1 --replay cat")
    == CommandResult { exit_code: 2, stderr }
}
