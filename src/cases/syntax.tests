// Reading a workload, through the command. parser.tests has the other mistakes that are refused.
import server/scenarios
import ./command { expect_refusal, expect_report }

test "a comment may fill a line or follow a lone #, and may hold anything" with scenarios {
  input = """
    #####
    #cores 2
    bank vec 32 x 512 # bank #1
    task a #
      #write vec all #0
      write vec all 0\t#\tas in mov v0, #0
      yield
    end
    task b
      read vec 0
    end
    """

  report = expect_report("comments", input, "--policy eager")

  // The only write that's carried out is of zeros, so there's nothing to save.
  expect report.figure("eager", "saved") == 0
}

test "a # that touches a word is refused by its line" with scenarios {
  (input, line) = each(
    ("bank vec 32 x 512\ntask a\n  write vec all #0\n  yield\nend\n", 3),
    (
      "cores 2\nbank vec 32 x 512\n# Both belong on core 0.\n"
        + "task enc#1 on 0\n  write vec 0\n  yield\nend\n"
        + "task dec#1 on 0\n  write vec 0\n  yield\nend\n",
      4,
    ),
  )

  rule = "unless it begins the line, the first '#' needs white space before it, "
    + "and white space or the line's end after it"
  expect_refusal(input, "line {line}: {rule}")
}

test "a step that's cut short is refused with its form" with scenarios {
  expect_refusal("task a\nmove\nend", "line 2: expected 'move CORE'")
}

test "a workload may have a byte-order mark and CR LF" with scenarios {
  input = "\u{feff}bank v 1 x 8\r\n"
    + "task a\r\n  write v 0\r\n  repeat 9\r\n    yield\r\n  end\r\n  read v 0\r\nend\r\n"
    + "task b\r\n  write v 0\r\n  repeat 9\r\n    yield\r\n  end\r\nend\r\n"
  report = expect_report("windows_text", input, "--policy lazy")

  // 3 bytes in 20 switches are 0.15 each, and a tie goes up.
  expect report.cell("lazy", "moved/switch") == "0.2"
}

test "a value that doesn't fit its register is refused by its line" with scenarios {
  input = "bank flags 4 x 8\ntask a\n  write flags 0 255\n  write flags 1 0x100\nend\n"
  expect_refusal(input, "line 4: expected an unsigned value of at most 8 bits, but found '0x100'")
}

test "a missing end is blamed on the innermost line that's still open" with scenarios {
  input = "task a\n  repeat 2\n    yield\n  end\n  repeat 3\n    work 1\n"
  expect_refusal(input, "line 5: this has no 'end'")
}
