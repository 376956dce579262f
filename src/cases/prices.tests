// Prices, limits and the verdict, through the command.
import server/scenarios
import ./command { expect_refusal, expect_report }

test "a part of `per` bytes costs as much as a whole" with scenarios {
  input = """
    bank vec 4 x 256
    price save 10 per 48
    price restore 4 per 64
    price zero 1 per 1000
    price trap 100
    task a
      write vec all
      yield
      read vec 0
    end
    task b
      work 1
    end
    """

  report = expect_report("part_of_per", input)

  // Task b waits while a's 128 bytes are saved, which is 3 parts of 48, and its own are zeroed.
  expect report.figure("b eager", "cycles") == 3 * 10 + 1
}

test "a bank's own price replaces the general one, and a tie names both policies" with scenarios {
  input = """
    bank vec 2 x 64
    bank tile 2 x 512
    price trap 7 for tile
    price trap 20
    price zero 5 per 16
    price zero 0 per 1 for vec
    task a
      read vec 0
      write tile 1 9
    end
    task b
      work 3
    end
    task c
      work 3
    end
    """

  report = expect_report("own_price", input)

  // Each bank takes a trap and a zeroing. Vec's zeroing is free, and tile's trap is cheaper.
  expect report.figure("vec lazy", "cycles") == 20 + 0
  expect report.figure("tile lazy", "cycles") == 7 + 8 * 5
  expect report.verdict() == "Best policy: lazy, adaptive."
}

test "a moving task waits for its own saves and fetches" with scenarios {
  input = """
    cores 2
    bank vec 1 x 512
    price save 10 per 64
    price restore 3 per 64
    price zero 1 per 64
    price trap 100
    price fetch 1000
    task rover on 0
      write vec 0
      move 1
      read vec 0
    end
    task next on 0
      work 1
    end
    """

  report = expect_report("moving_task_waits", input)

  // The rover's second stint waits for the save and the restore, and under lazy for the trap and
  // the fetch too. The task that takes over core 0 only waits for its own zeroing.
  expect report.figure("rover eager", "worst") == 10 + 3
  expect report.figure("rover lazy", "worst") == 10 + 3 + 100 + 1000
  expect report.figure("next eager", "cycles") == 1
}

// Under lazy and adaptive, the longest waits are 80 cycles for task a and 90 for b.
const rivals = """
  bank vec 4 x 128
  bank tile 1 x 2048
  price save 10 per 64
  price restore 10 per 64
  price zero 10 per 64
  price trap 70
  task a
    repeat 10
      write vec all
      yield
    end
  end
  task b
    repeat 10
      read vec 0
      yield
    end
  end
  """

test "the cheapest policy isn't best if it had a late stint" with scenarios {
  report = expect_report("cheapest_is_late", "{rivals}\nlimit b 60\n")
  expect report.figure("adaptive", "cycles") == 600 and report.figure("adaptive", "late") == 2
  expect report.figure("eager", "cycles") == 1200 and report.figure("eager", "late") == 0
  expect report.verdict() == "Best policy: eager."
}

test "no policy is best if all that were run had a late stint" with scenarios {
  input = "{rivals}\nlimit a 80\nlimit b 89\n"
  report = expect_report("all_are_late", input, "--policy lazy --policy adaptive")

  // A wait that's right on the limit isn't late, and one that's a cycle over is.
  expect report.figure("a lazy", "worst") == 80 and report.figure("a lazy", "late") == 0
  expect report.figure("b lazy", "worst") == 90 and report.figure("b lazy", "late") == 10
  expect report.verdict() == "Best policy: none within the limits."
}

test "a bad price or limit is refused by its line" with scenarios {
  (input, message) = each(
    (
      "bank vec 1 x 64\nprice trap 5 for vec\nprice trap 5\nprice trap 6 for vec\ntask a\nend\n",
      "line 4: 'price trap for vec' is given twice",
    ),
    (
      "task a\nend\ntask b\nend\nlimit b 10\nlimit a 10\n",
      "line 5: a limit needs at least one price",
    ),
    (
      "price fetch 9\nprice save 2\ntask a\nend\n",
      "line 2: expected 'price save CYCLES per BYTES [for BANK]'",
    ),
  )

  expect_refusal(input, message)
}
