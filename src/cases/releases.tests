// Releasing a bank, through the command.
import server/scenarios
import ./command { expect_refusal, expect_report }

test "released values aren't saved" with scenarios {
  input = """
    bank vec 4 x 128
    task a
      repeat 3
        write vec all
        read vec all
        release vec
        yield
      end
    end
    task b
      repeat 3
        write vec 0
        yield
      end
    end
    """

  report = expect_report("released_not_saved", input)

  // Both tasks write in every turn, but only b's values are still wanted at its end.
  for policy in ["eager", "lazy", "adaptive"] {
    expect report.figure("a {policy}", "saved") == 0 and report.figure("b {policy}", "saved") > 0
  }
}

test "a release leaves other banks alone, and may be repeated" with scenarios {
  input = """
    quantum 4
    bank vec 2 x 64
    bank pred 1 x 32
    task a
      write vec all 7
      write pred 0 5
      release vec
      read vec all
      write vec 0 0
      release vec
      release vec
      read pred 0
      read vec all
    end
    task b
      release pred
      write vec 1 9
      read pred 0
      work 3
      read vec all
    end
    """

  report = expect_report("release_leaves_others", input)

  // Only a's pred and b's vec are saved, once each.
  expect report.figure("a eager", "saved") == 4 and report.figure("b eager", "saved") == 16
}

test "a saved bank that's released costs a zeroing to load" with scenarios {
  input = """
    bank vec 4 x 128
    price save 2 per 16
    price restore 3 per 16
    price zero 1 per 64
    price trap 100
    task a
      write vec all 0x2a
      yield
      release vec
      yield
      read vec all
      write vec 1 3
      yield
      read vec all
    end
    task b
      repeat 4
        write vec 0
        yield
      end
      read vec all
    end
    limit a 105
    """

  report = expect_report("release_then_load", input)

  // Task a's bank is saved twice. The first save is released, so only the second is restored, and
  // the load between them is a second zeroing.
  expect report.figure("a lazy", "saved") == 2 * 64
  expect report.figure("a lazy", "restored") == 64 and report.figure("a lazy", "zeroed") == 2 * 64
  expect report.figure("a lazy", "cycles") == 3 * 100 + 2 * 8 + 12 + 2 * 1
}

test "a bank that's released from another core isn't fetched" with scenarios {
  input = """
    cores 2
    bank tile 2 x 256
    price trap 400
    price fetch 2500
    task rover on 0
      write tile all
      move 1
      release tile
      move 0
      read tile all
    end
    task home on 1
      write tile 0 1
      yield
      work 2
      yield
      read tile all
    end
    """

  report = expect_report("release_elsewhere", input, "--policy lazy --policy adaptive")
  expect report.figure("rover lazy", "fetches") == 0 and report.figure("rover lazy", "saved") == 0

  // The bank is gone from core 0 too, so the read there traps, as the write did.
  expect report.figure("rover lazy", "traps") == 2
}

test "a release isn't a use of the bank for adaptive" with scenarios {
  input = """
    habit 1 of 2
    bank vec 2 x 128
    task a
      write vec 0
      release vec
      yield
      release vec
      yield
      release vec
      yield
      release vec
      yield
      read vec all
    end
    task b
      repeat 5
        read vec 0
        yield
      end
    end
    """

  report = expect_report("release_is_no_use", input, "--policy adaptive")

  // The habit that a's write began has lapsed by the time of its read, so both trap.
  expect report.figure("a adaptive", "traps") == 2
}

test "a bad release is refused by its line" with scenarios {
  (input, message) = each(
    (
      "bank vec 4 x 128\ntask a\n  write vec all\n  release vec 0-3\nend\n",
      "line 4: expected 'release BANK'",
    ),
    (
      "bank vec 4 x 128\ntask a\n  release vec\n  release tile\nend\nbank tile 2 x 256\n",
      "line 4: no bank named 'tile' is declared above",
    ),
    (
      "bank vec 4 x 128\ntask a\n  release vec\nend\nrelease vec\n",
      "line 5: expected cores, quantum, habit, bank, task, price or limit",
    ),
  )

  expect_refusal(input, message)
}
