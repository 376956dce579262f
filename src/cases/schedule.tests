// Turns, cores and moves, through the command.
import server/scenarios
import ./command { expect_report }

test "a task may run on any of 100,000 cores" with scenarios {
  input = """
    cores 100000
    bank tile 8 x 8192
    task a on 99999
      write tile all
      move 500
      read tile all
    end
    task b on 7
      write tile 0 5
      move 500
      read tile all
    end
    """

  report = expect_report("many_cores", input)

  // Each task's bank is fetched from the core where it began.
  expect report.figure("a lazy", "fetches") == 1 and report.figure("b lazy", "fetches") == 1
}

test "tasks are dealt out to the cores, and take turns of one quantum" with scenarios {
  input = """
    cores 2
    quantum 3
    bank vec 2 x 64
    task a
      write vec 0
      work 4
      read vec all
    end
    task b
      repeat 2
        repeat 2
          write vec 1
        end
        work 5
      end
    end
    task c
      read vec 0-1
      work 3
    end
    """

  report = expect_report("turns", "", "box.bench", files: [("box.bench", input)])
  expect report.text.starts_with("Ran 3 tasks on 2 cores, with 6 switches and 0 moves.")

  // Tasks a and c share core 0, so a is saved. Task b has core 1 to itself, and never stops.
  expect report.figure("a eager", "saved") == 16 and report.figure("b eager", "saved") == 0
}

test "a task that moves is queued ahead of one whose turn ends in that tick" with scenarios {
  input = """
    cores 2
    bank vec 1 x 64
    task mover on 1
      move 0
      read vec 0
    end
    task stayer on 0
      move 0
      write vec 0
      yield
      read vec 0
    end
    task third on 0
      work 1
    end
    """

  report = expect_report("move_arrives_first", input, "--policy lazy")

  // The stayer's `move 0` is only a yield. The mover has read and gone before the stayer writes, so
  // nothing is saved.
  expect report.text.starts_with("Ran 3 tasks on 2 cores, with 5 switches and 1 move.")
  expect report.figure("stayer lazy", "saved") == 0 and report.figure("stayer lazy", "traps") == 1
}
