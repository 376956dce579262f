// When each policy saves and loads a bank, through the command.
import server/scenarios
import ./command { expect_report }

test "writing the same value leaves a bank clean, but changing it back doesn't" with scenarios {
  input = """
    bank vec 1 x 64
    task same
      write vec 0 0
      yield
      write vec 0 42
      yield
      write vec 0 0x2a
      yield
    end
    task back
      write vec 0 1
      write vec 0 0
      yield
      read vec 0
      yield
      read vec 0
      yield
    end
    """

  report = expect_report("same_value", input, "--policy eager --policy lazy")

  // Of the three writes in `same`, only the 42 is a change.
  expect report.figure("same eager", "saved") == 8
  expect report.figure("back eager", "saved") == 8
}

test "a habit of 0 makes adaptive eager" with scenarios {
  input = """
    habit 0 of 1
    bank vec 2 x 64
    bank tile 1 x 512
    task a
      write vec all
      yield
      read vec all
    end
    task b
      work 1
    end
    """

  report = expect_report("habit_of_zero", input, "-p adaptive -p eager -")

  // Even the bank that nobody uses is loaded at all three switches.
  expect report.figure("adaptive", "traps") == 0
  expect report.figure("tile adaptive", "zeroed") == 3 * 64
}

test "adaptive saves a task that keeps moving, but not a bank that it left behind" with scenarios {
  input = """
    cores 3
    bank vec 1 x 64
    bank tile 1 x 512
    task rover
      write tile 0
      repeat 3
        write vec 0
        move 1
        write vec 0
        move 2
      end
      read vec 0
      read tile 0
    end
    """

  report = expect_report("habit_of_moving", input)
  expect report.figure("vec lazy", "fetches") == 6 and report.figure("vec adaptive", "fetches") == 2

  // Tile stays dirty on core 0 until the last read, while eager takes it along on every move.
  expect report.figure("tile adaptive", "fetches") == 1
  expect report.figure("tile adaptive", "restored") == 64
  expect report.figure("tile eager", "restored") == 6 * 64
}
