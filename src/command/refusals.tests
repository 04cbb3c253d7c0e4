// Recipes that get no verdict, and the reasons that are given.
import server/scenarios { CommandResult, run_command }
import ../main { with_tool }

test "a recipe with no verdict prints nothing but the reason" with scenarios {
  with_tool(() => {
    expect run_command("x")
      == CommandResult { exit_code: 2, stderr: "bias: \"x\": no such file or folder\n" }
    expect run_command("-", input: "results 1 to 6\nreturn bits(3)") == CommandResult {
      exit_code: 2,
      stderr: "bias: line 2: this can return 0, but the results are 1 to 6\n",
    }

    expect run_command("die --max-steps 100") == CommandResult {
      exit_code: 3,
      stderr: "bias: line 2: too large to count: it takes more than 100 steps\n",
    }
  })
}

test "a statement after a comment and a lone CR isn't left out of the count" with scenarios {
  source = "results 0 to 1; x = bits(1)  # Fair so far.\rx = 0\nreturn x\n"
  stderr = "bias: line 1: this comment has the line break U+000D, but only LF ends a line\n"
  with_tool(() => {
    expect run_command("-", input: source) == CommandResult { exit_code: 2, stderr }
  })
}

test "a loop that counts its own attempts gets no verdict" with scenarios {
  source = """
    results 0 to 3
    n = 0
    try 3 times \{
      n = n + 1
      reject if bits(1)
    } fallback \{ n = 0 }
    return n
    """
  stderr = "bias: line 4: `n` could carry over from one attempt to the next\n"
  with_tool(() => {
    expect run_command("-", input: source) == CommandResult { exit_code: 2, stderr }
  })
}

test "a recipe that neither method can count in its steps is too large" with scenarios {
  source = """
    results 0 to 5
    x = bits(8)
    return x * x % 6
    """
  stderr = "bias: line 3: too large to count: it takes more than 1,000 steps\n"
  with_tool(() => {
    expect run_command("- --max-steps 1000", input: source)
      == CommandResult { exit_code: 3, stderr }
  })
}

test "an exponent or a shift that's too large is named, and no number is blamed" with scenarios {
  (result, culprit) = each(("1 ** 20000", "exponent"), ("bits(1) >> 20000", "shift"))
  stderr = "bias: line 2: too large to count: the {culprit} is above 16384\n"
  with_tool(() => {
    expect run_command("-", input: "results 0 to 1\nreturn {result}\n")
      == CommandResult { exit_code: 3, stderr }
  })
}
