// Sweeps that go on past their refused values.
import server/scenarios { CommandResult, run_command }
import ../main { with_tool }

const rounding = "const n = 200\nresults 0 to n - 1\nreturn (bits(8) * n + 128) >> 8\n"
const odd_only = "const n = 2; results 0 to n - 1; return bits(8) % n | 1\n"

// Returns the messages for these bounds, of a recipe that can return the bound itself.
fn overshoots(bounds: [Int], line: Int) -> Text {
  bounds
    .map(n => "bias: n = {n}: line {line}: this can return {n}, but the results are 0 to {n - 1}\n")
    .join("")
}

test "--keep-going reports on the counted values, and explains six of the others" with scenarios {
  stdout = """
    verdict        biased
    values of n    1 to 256 (256 in all)
    uniform for    256 (1 in all)
    biased for     129 to 255 (127 in all)
    refused for    1 to 128 (128 in all)
    worst distance n = 181: 3975/23168 (about 0.171573)
    worst ratio    n = 129: 2
    most bits      n = 129: 8

    """
  stderr = overshoots([1, 2, 3, 4, 5, 6], line: 3)
  with_tool(() => {
    expect run_command("- --for n=1..256 --keep-going", input: rounding)
      == CommandResult { exit_code: 1, stdout, stderr }
  })
}

test "--keep-going counts the values between refused ones" with scenarios {
  stdout = """
    verdict        biased
    values of n    2 to 15 (14 in all)
    uniform for    none
    biased for     2, 4, 6, 8, 10, 12, ... (7 in all)
    refused for    3, 5, 7, 9, 11, 13, ... (7 in all)
    worst distance n = 2: 1/2 (0.5)
    worst ratio    n = 2: infinite
    most bits      n = 2: 8

    """
  stderr = overshoots([3, 5, 7, 9, 11, 13], line: 1)
  with_tool(() => {
    expect run_command("- --keep-going --for n=2..15", input: odd_only)
      == CommandResult { exit_code: 1, stdout, stderr }
  })
}

test "--keep-going says so if nothing was refused" with scenarios {
  source = """
    const n = 6
    results 0 to n - 1
    try forever \{ x = bits(3); reject if x >= n }
    return x
    """
  stdout = """
    verdict        uniform
    values of n    5 to 8 (4 in all)
    uniform for    5 to 8 (4 in all)
    biased for     none
    refused for    none
    worst distance n = 5: 0
    worst ratio    n = 5: 1
    most bits      n = 5: 24/5 (4.8)

    """
  with_tool(() => {
    expect run_command("- --for n=5..8 --keep-going", input: source) == CommandResult { stdout }
  })
}

test "--each lists a refused value in its place, with its cause" with scenarios {
  source = """
    const k = 3
    shuffle k
    for i from k - 1 down to 1 \{ swap i, bits(4) % (i + 1) }
    """
  stdout = """
    verdict        biased
    values of k    -1, 2 to 4, 300 (5 in all)
    uniform for    2 (1 in all)
    biased for     3 to 4 (2 in all)
    refused for    -1, 300 (2 in all)
    worst distance k = 3: 1/24 (about 0.0416667)
    worst ratio    k = 3: 6/5 (1.2)
    most bits      k = 4: 12

    -1\tmistake\t-\t-\t-
    2\tuniform\t0\t1\t4
    3\tbiased\t1/24\t6/5\t8
    4\tbiased\t1/24\t6/5\t12
    300\ttoo large\t-\t-\t-

    """
  stderr = """
    bias: k = -1: line 2: the number of items can't be -1
    bias: k = 300: line 2: too large to count: the number of items is over 256

    """
  with_tool(() => {
    expect run_command("- --for k=300,2..4,-1 --keep-going --each", input: source)
      == CommandResult { exit_code: 1, stdout, stderr }
  })
}

test "a refusal among uniform values leaves a sweep undecided, with the lowest one's exit"
    with scenarios {
  source = "const n = 1; results 0 to 1; return bits(n) % 2 + (n == 2 or n == 20001)"
  mistake = "line 1: this can return 2, but the results are 0 to 1"
  stdout = """
    verdict        undecided
    values of n    1 to 3 (3 in all)
    uniform for    1, 3 (2 in all)
    biased for     none
    refused for    2 (1 in all)
    worst distance n = 1: 0
    worst ratio    n = 1: 1
    most bits      n = 3: 3

    """
  with_tool(() => {
    expect run_command("- --for n=1..3 --keep-going", input: source)
      == CommandResult { exit_code: 2, stdout, stderr: "bias: n = 2: {mistake}\n" }

    // A draw of 20,000 bits is too large.
    for (list, exit_code) in [("1,2,20000", 2), ("1,20000,20001", 3)] {
      mixed = run_command("- --for n={list} --keep-going", input: source)
      expect mixed.exit_code == exit_code and mixed.stderr.lines().size == 2
      expect mixed.stdout.starts_with("verdict        undecided\n")
    }
  })
}

test "an undecided sweep lists its values, and exits with 3 if one is too large" with scenarios {
  source = """
    const w = 8
    results 0 to 3
    return bits(w) % 4
    """
  stdout = """
    verdict        undecided
    values of w    2 to 3, 20000 (3 in all)
    uniform for    2 to 3 (2 in all)
    biased for     none
    refused for    20000 (1 in all)
    worst distance w = 2: 0
    worst ratio    w = 2: 1
    most bits      w = 3: 3

    2\tuniform\t0\t1\t2
    3\tuniform\t0\t1\t3
    20000\ttoo large\t-\t-\t-

    """
  stderr = "bias: w = 20000: line 3: too large to count: the number of bits is over 16384\n"
  with_tool(() => {
    expect run_command("- --for w=2..3,20000 --keep-going --each", input: source)
      == CommandResult { exit_code: 3, stdout, stderr }
  })
}

test "a value that uses up its steps leaves the next one all of its own" with scenarios {
  source = "const n = 1; results 0 to 1; return bits(9 - n) % 2"
  with_tool(() => {
    swept = run_command(
      "- --for n=1,8 --keep-going --each --method enumeration --max-steps 1000",
      input: source,
    )
    expect swept.exit_code == 3
    expect swept.stdout.ends_with("\n\n1\ttoo large\t-\t-\t-\n8\tuniform\t0\t1\t1\n")
    expect swept.stderr
      == "bias: n = 1: line 1: too large to count: it takes more than 1,000 steps\n"
  })
}

test "if every value is refused, --keep-going gives only the lowest one's message" with scenarios {
  with_tool(() => {
    expect run_command("- --for n=5..9 --keep-going --each", input: rounding)
      == CommandResult { exit_code: 2, stderr: overshoots([5], line: 3) }
  })
}

test "--keep-going with one value gives the ordinary report" with scenarios {
  stdout = """
    verdict        biased
    results        0 to 3 (4 in all)
    counted by     enumeration
    total weight   256
    most likely    1, 3
                   weight 128 each, chance 1/2 (0.5)
    least likely   0, 2
                   weight 0 each, chance 0
    distance       1/2 (0.5)
    ratio          infinite
    expected bits  8

    """
  with_tool(() => {
    expect run_command("- --for n=4 --keep-going", input: odd_only)
      == CommandResult { exit_code: 1, stdout }
  })
}

test "--keep-going doesn't lift the limit on values" with scenarios {
  stderr = "bias: too large to count: --for has more than 100,000 values\n"
  with_tool(() => {
    expect run_command("- --for n=1..100001 --keep-going", input: rounding)
      == CommandResult { exit_code: 3, stderr }
  })
}

test "--keep-going changes nothing unless a sweep counts a value" with scenarios {
  source = each(rounding, "const n = 4; results 0 to; return 0")
  command = each(
    "-",
    "- --for n=1",
    "- --for k=1..256",
    "- --for n=256,,1",
    "- --for n=1..256 --max-steps 9",
  )
  with_tool(() => {
    expect run_command("{command} --keep-going", input: source)
      == run_command(command, input: source)
  })
}
