// The report's memory column, through the command.
import server/scenarios
import ./command { expect_report }

test "a task's memory includes a saved bank that it releases before it exits" with scenarios {
  input = """
    bank vec 32 x 512
    task a
      write vec all
      yield
      read vec all
      release vec
    end
    task b
      write vec all
      yield
      read vec all
      release vec
    end
    """

  report = expect_report("memory_after_release", input)
  expect report.figure("a lazy", "memory") == 2048 and report.figure("b lazy", "memory") == 2048
}

test "a task's memory is its peak, so the banks' may sum to more than the run's" with scenarios {
  input = """
    bank vec 32 x 512
    bank pred 16 x 64
    task a
      write vec all
      yield
      release vec
      write pred all
      yield
    end
    task b
      read vec 0
      yield
      read pred 0
    end
    """

  report = expect_report("memory_is_peak", input)
  expect report.figure("vec lazy", "memory") == 2048 and report.figure("pred lazy", "memory") == 128
  expect report.figure("a lazy", "memory") == 2048 and report.figure("lazy", "memory") == 2048
}

test "a bank that's saved and released again and again counts once in memory" with scenarios {
  input = """
    bank vec 32 x 512
    bank pred 16 x 64
    task a
      repeat 3
        write vec all
        write pred all
        yield
        release vec
        release pred
      end
    end
    task b
      repeat 3
        read pred 0
        yield
      end
    end
    """

  report = expect_report("memory_counts_once", input, "--policy eager --policy lazy")
  expect report.figure("vec eager", "saved") == 3 * 2048
  expect report.figure("vec eager", "memory") == 2048
  expect report.figure("a eager", "memory") == 2048 + 128
}

test "the run's memory is the sum of its tasks' peaks, whenever they came" with scenarios {
  input = """
    cores 2
    bank vec 32 x 512
    task early on 0
      write vec 0
      move 1
      read vec 0
      release vec
    end
    task late on 1
      work 1
      yield
      work 50
      write vec 0
      move 0
      read vec 0
    end
    """

  report = expect_report("memory_sums_peaks", input, "--policy lazy")

  // The early task has exited long before the late one is first saved.
  expect report.figure("lazy", "memory") == 2048 + 2048
}
