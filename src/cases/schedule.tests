// Turns, cores and moves, through the command.
import server/scenarios
import ./command { expect_report }

test "a task may run on any of 100,000 cores" with scenarios {
  input = """
    cores 100000
    bank tile 8 x 8192
    task a on 99999
      write tile all
      move 500
      read tile all
    end
    task b on 7
      write tile 0 5
      move 500
      read tile all
    end
    """

  report = expect_report("many_cores", input)

  // Each task's bank is fetched from the core where it began.
  expect report.figure("a lazy", "fetches") == 1 and report.figure("b lazy", "fetches") == 1
}
