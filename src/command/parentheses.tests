// Conditions that C and Python read differently.
import server/scenarios { CommandResult, run_command }
import ../main { remainder, with_tool }

const asks_for_parentheses =
  "languages differ on whether `&` or `==` goes first, so add parentheses to say which"

fn rejecting(condition: Str) -> Text {
  "results 0 to 2\ntry forever \{\n  x = bits(2)\n  reject if {condition}\n}\nreturn x\n"
}

test "a condition that C reads in another way gets no verdict" with scenarios {
  with_tool(() => {
    expect run_command("-", input: rejecting("x & 3 == 3"))
      == CommandResult { exit_code: 2, stderr: "bias: line 4: {asks_for_parentheses}\n" }
  })
}

test "with parentheses, each reading of that condition gets its own verdict" with scenarios {
  uniform = """
    verdict        uniform
    results        0 to 2 (3 in all)
    counted by     enumeration
    total weight   3
    most likely    all of them
                   weight 1 each, chance 1/3 (about 0.333333)
    least likely   all of them
                   weight 1 each, chance 1/3 (about 0.333333)
    distance       0
    ratio          1
    expected bits  8/3 (about 2.66667)

    """
  biased = """
    verdict        biased
    results        0 to 2 (3 in all)
    counted by     enumeration
    total weight   2
    most likely    0, 2
                   weight 1 each, chance 1/2 (0.5)
    least likely   1
                   weight 0, chance 0
    distance       1/3 (about 0.333333)
    ratio          infinite
    expected bits  4

    """
  with_tool(() => {
    clear = rejecting("(x & 3) == 3 or x & 1 and u8(x | 4) > 6 or x >> 1 == 2")
    expect run_command("-", input: clear) == CommandResult { stdout: uniform }
    expect run_command("-", input: rejecting("x & (3 == 3)"))
      == CommandResult { exit_code: 1, stdout: biased }
  })
}

test "missing parentheses end a sweep at once, even in a part that's skipped" with scenarios {
  source = """
    const n = 3
    results 0 to n - 1
    x = bits(8)
    if n == 2 and 0 == x xor 255 \{ return 0 }
    return x % n
    """
  list = each("1..4", "3..4")
  message = "languages differ on whether `xor` or `==` goes first, so add parentheses to say which"
  with_tool(() => {
    expect run_command("- --for n={list} --keep-going", input: source)
      == CommandResult { exit_code: 2, stderr: "bias: line 4: {message}\n" }
  })
}

test "a value of --for needs those parentheses too" with scenarios {
  stderr = "bias: --for: `7&3==3`: {asks_for_parentheses}\n"
  with_tool(() => {
    expect run_command("- --for n=2,7&3==3 --keep-going", input: remainder)
      == CommandResult { exit_code: 2, stderr }
  })
}

test "`not` applies to all of `x & 3`" with scenarios {
  source = """
    results 0 to 1
    x = bits(3)
    return not x & 3
    """
  stdout = """
    verdict        biased
    results        0 to 1 (2 in all)
    counted by     enumeration
    total weight   8
    most likely    0
                   weight 6, chance 3/4 (0.75)
    least likely   1
                   weight 2, chance 1/4 (0.25)
    distance       1/4 (0.25)
    ratio          3
    expected bits  3

    """
  with_tool(() => {
    expect run_command("-", input: source) == CommandResult { exit_code: 1, stdout }
  })
}
