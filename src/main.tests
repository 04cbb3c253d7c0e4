// These tests run the real main on a simulated machine.
import server/scenarios { CommandResult, run_command, start_command }

fn with_tool(scene: fn()) {
  files = [("die", "results 1 to 6\nreturn bits(8) % 6 + 1\n")]
  scenarios.run(main, autostart: false, files: files.map(x => (x.0, x.1.bytes)), scene)
}

test "a biased recipe is reported, and exits with 1" with scenarios {
  expected = """
    verdict        biased
    results        1 to 6 (6 in all)
    counted by     enumeration
    total weight   256
    most likely    1, 2, 3, 4
                   weight 43 each, chance 43/256 (about 0.167969)
    least likely   5, 6
                   weight 42 each, chance 21/128 (about 0.164063)
    distance       1/192 (about 0.00520833)
    ratio          43/42 (about 1.02381)
    expected bits  8

    """
  listing = "\n1\t43\n2\t43\n3\t43\n4\t43\n5\t42\n6\t42\n"
  with_tool(() => {
    expect run_command("die") == CommandResult { exit_code: 1, stdout: expected }
    expect run_command("die --each") == CommandResult { exit_code: 1, stdout: expected + listing }
  })
}

test "a uniform recipe is reported, and exits with 0" with scenarios {
  expected = """
    verdict        uniform
    results        0 to 3 (4 in all)
    counted by     enumeration
    total weight   32
    most likely    all of them
                   weight 8 each, chance 1/4 (0.25)
    least likely   all of them
                   weight 8 each, chance 1/4 (0.25)
    distance       0
    ratio          1
    expected bits  5

    """
  with_tool(() => {
    expect run_command("-", input: "results 0 to 3; return bits(5) & 3")
      == CommandResult { stdout: expected }
  })
}

test "a shuffle's orders are named and listed, by either method" with scenarios {
  (option, title) = each(("enumeration", "enumeration"), ("intervals", "interval arithmetic"))

  // Of the eight draws, three pick position 0, three pick 1 and two leave the order alone.
  expected = """
    verdict        biased
    results        the orders of 3 items (6 in all)
    counted by     {title}
    total weight   8
    most likely    [0 2 1], [2 1 0]
                   weight 3 each, chance 3/8 (0.375)
    least likely   [1 0 2], [1 2 0], [2 0 1]
                   weight 0 each, chance 0
    distance       1/2 (0.5)
    ratio          infinite
    expected bits  3

    [0 1 2]\t2
    [0 2 1]\t3
    [1 0 2]\t0
    [1 2 0]\t0
    [2 0 1]\t0
    [2 1 0]\t3

    """
  with_tool(() => {
    expect run_command("- --each --method {option}", input: "shuffle 3; swap 2, bits(3) % 3")
      == CommandResult { exit_code: 1, stdout: expected }
  })
}

test "a result that stands alone is named alone, however slight its bias" with scenarios {
  expected = """
    verdict        biased
    results        -1 to 1 (3 in all)
    counted by     interval arithmetic
    total weight   18446744073709551616
    most likely    -1
                   weight 6148914691236517206, chance 3074457345618258603/9223372036854775808 (about 0.333333)
    least likely   0, 1
                   weight 6148914691236517205 each, chance 6148914691236517205/18446744073709551616 (about 0.333333)
    distance       1/27670116110564327424 (about 3.61401e-20)
    ratio          6148914691236517206/6148914691236517205 (about 1)
    expected bits  64

    """
  with_tool(() => {
    expect run_command("-", input: "results -1 to 1; return bits(64) % 3 - 1")
      == CommandResult { exit_code: 1, stdout: expected }
  })
}

test "the ratio is infinite if a declared result never comes out" with scenarios {
  expected = """
    verdict        biased
    results        0 to 2 (3 in all)
    counted by     enumeration
    total weight   2
    most likely    0, 1
                   weight 1 each, chance 1/2 (0.5)
    least likely   2
                   weight 0, chance 0
    distance       1/3 (about 0.333333)
    ratio          infinite
    expected bits  1

    """
  with_tool(() => {
    expect run_command("-", input: "results 0 to 2\nreturn bits(1)\n")
      == CommandResult { exit_code: 1, stdout: expected }
  })
}

test "a long tie is cut short" with scenarios {
  with_tool(() => {
    printed = run_command("-", input: "results 0 to 99; return bits(8) % 100").stdout
    expect printed.contains("least likely   56, 57, 58, 59, 60, 61 and 38 more\n")
  })
}

test "a recipe with no verdict prints nothing but the reason" with scenarios {
  with_tool(() => {
    expect run_command("x")
      == CommandResult { exit_code: 2, stderr: "bias: \"x\": no such file or folder\n" }
    expect run_command("-", input: "results 1 to 6\nreturn bits(3)") == CommandResult {
      exit_code: 2,
      stderr: "bias: line 2: this can return 0, but the results are 1 to 6\n",
    }

    expect run_command("die --max-steps 100") == CommandResult {
      exit_code: 3,
      stderr: "bias: line 2: too large to count: it takes more than 100 steps\n",
    }
  })
}

test "a reader that goes away ends the tool with 141" with scenarios {
  with_tool(() => {
    process = start_command("die")
    process.close_output()
    expect process.wait_for_exit(1m) == 141
  })
}

test "a statement after a comment and a lone CR isn't left out of the count" with scenarios {
  source = "results 0 to 1; x = bits(1)  # Fair so far.\rx = 0\nreturn x\n"
  stderr = "bias: line 1: this comment has the line break U+000D, but only LF ends a line\n"
  with_tool(() => {
    expect run_command("-", input: source) == CommandResult { exit_code: 2, stderr }
  })
}

const remainder = "const n = 6\nresults 0 to n - 1\nreturn bits(8) % n\n"

test "--for with one value gives the ordinary report" with scenarios {
  source = "const low = 1\nresults low to low + 2\nreturn bits(3) % 3 + low\n"
  expected = """
    verdict        biased
    results        -1 to 1 (3 in all)
    counted by     enumeration
    total weight   8
    most likely    -1, 0
                   weight 3 each, chance 3/8 (0.375)
    least likely   1
                   weight 2, chance 1/4 (0.25)
    distance       1/12 (about 0.0833333)
    ratio          3/2 (1.5)
    expected bits  3

    -1\t3
    0\t3
    1\t2

    """
  with_tool(() => {
    expect run_command("- --for low=-1 --each", input: source)
      == CommandResult { exit_code: 1, stdout: expected }
  })
}

test "--for says which value or name is at fault" with scenarios {
  (options, exit_code, message) = each(
    ("n=0", u8(2), "n = 0: line 2: there are no results from 0 to -1"),
    ("n=3 --max-steps 9", u8(3), "n = 3: line 3: too large to count: it takes more than 9 steps"),
    ("k=3", u8(2), "--for: `k` isn't a constant declared before `results` or `shuffle`"),
  )
  with_tool(() => {
    expect run_command("- --for {options}", input: remainder)
      == CommandResult { exit_code, stderr: "bias: {message}\n" }
  })
}

test "--for is given once, with a name and a list" with scenarios {
  (options, message) = each(
    ("n=1 --for n=1", "only be given once"),
    ("n=1 --each --each --for=n=2", "only be given once"),
    ("n", "NAME="),
  )
  with_tool(() => {
    refused = run_command("- --for {options}", input: remainder)
    expect refused.exit_code == 2 and refused.stdout == "" and refused.stderr.contains(message)
  })
}

test "a sweep takes its values once each, and exits with 0 if all are uniform" with scenarios {
  source = """
    const bound = 100
    const width = bit_length(bound - 1)
    results 0 to bound - 1
    try forever \{ x = bits(width); reject if x >= bound }
    return x
    """
  expected = """
    verdict        uniform
    values of bound 1 to 6, 9, 12, 16 to 17, 20, 33, ... (13 in all)
    uniform for    1 to 6, 9, 12, 16 to 17, 20, 33, ... (13 in all)
    biased for     none
    worst distance bound = 1: 0
    worst ratio    bound = 1: 1
    most bits      bound = 33: 128/11 (about 11.6364)

    """
  with_tool(() => {
    expect run_command("- --for bound=2**5+1,3..5,1..4,6,9,0x10..17,12,20,64", input: source)
      == CommandResult { stdout: expected }
  })
}

test "a sweep compares figures exactly, however close they are" with scenarios {
  source = """
    const n = 6
    results 0 to n - 1
    return bits(64) % n
    """
  expected = """
    verdict        biased
    values of n    6, 9223372036854775807 to 9223372036854775810 (5 in all)
    uniform for    9223372036854775808 (1 in all)
    biased for     6, 9223372036854775807, 9223372036854775809 to 9223372036854775810 (4 in all)
    worst distance n = 9223372036854775810: 4611686018427387903/21267647932558653971072598982912901120 (about 2.1684e-19)
    worst ratio    n = 9223372036854775809: 2
    most bits      n = 6: 64

    """
  with_tool(() => {
    expect run_command("- --for n=6,2**63-1..2**63+2", input: source)
      == CommandResult { exit_code: 1, stdout: expected }
  })
}

test "a list with a comma or a range is a sweep, even of one value" with scenarios {
  list = each("3..3", "3,3")
  with_tool(() => {
    printed = run_command("- --for n={list}", input: remainder).stdout
    expect printed.starts_with("verdict        biased\nvalues of n    3 (1 in all)\n")
  })
}

test "a sweep ends at the lowest value that goes wrong, and prints nothing" with scenarios {
  source = "const n = 4; results 0 to n - 1; return bits(8) / (256 / n)\n"
  stderr = "bias: n = 3: line 1: this can return 3, but the results are 0 to 2\n"
  with_tool(() => {
    expect run_command("- --for n=5..6,1..4", input: source)
      == CommandResult { exit_code: 2, stderr }
  })
}

test "too many values are refused before any is counted" with scenarios {
  stderr = "bias: too large to count: --for has more than 100,000 values\n"
  with_tool(() => {
    expect run_command("- --for n=0..2**64", input: remainder)
      == CommandResult { exit_code: 3, stderr }
  })
}

test "text that can't be parsed isn't blamed on a value" with scenarios {
  (source, list) = ("const n = 4; results 0 to; return 0", each("3", "1..3"))
  with_tool(() => {
    expect run_command("- --for n={list}", input: source) == run_command("-", input: source)
  })
}

test "each value of a sweep gets the method, and all of the steps" with scenarios {
  stderr = "bias: n = 1: line 3: too large to count: it takes more than 1,000 steps\n"
  with_tool(() => {
    command = "- --for n=1..200 --max-steps 1000"
    expect run_command(command, input: remainder).exit_code == 1
    expect run_command("{command} --method enumeration", input: remainder)
      == CommandResult { exit_code: 3, stderr }
  })
}

test "--each lists the values of a sweep" with scenarios {
  source = """
    const n = 6
    results 0 to n - 1
    return bits(8) % n
    """
  expected = """
    verdict        biased
    values of n    1 to 7 (7 in all)
    uniform for    1 to 2, 4 (3 in all)
    biased for     3, 5 to 7 (4 in all)
    worst distance n = 7: 3/448 (about 0.00669643)
    worst ratio    n = 7: 37/36 (about 1.02778)
    most bits      n = 1: 8

    1\tuniform\t0\t1\t8
    2\tuniform\t0\t1\t8
    3\tbiased\t1/384\t86/85\t8
    4\tuniform\t0\t1\t8
    5\tbiased\t1/320\t52/51\t8
    6\tbiased\t1/192\t43/42\t8
    7\tbiased\t3/448\t37/36\t8

    """
  with_tool(() => {
    expect run_command("- --for n=1..7 --each", input: source)
      == CommandResult { exit_code: 1, stdout: expected }
  })
}

test "an infinite ratio beats any number, and ties with itself" with scenarios {
  source = """
    const k = 3
    shuffle k
    for i from k - 1 down to 1 \{ swap i, bits(4) % i }
    """
  expected = """
    verdict        biased
    values of k    1 to 4 (4 in all)
    uniform for    1 (1 in all)
    biased for     2 to 4 (3 in all)
    worst distance k = 4: 3/4 (0.75)
    worst ratio    k = 2: infinite
    most bits      k = 4: 12

    1\tuniform\t0\t1\t0
    2\tbiased\t1/2\tinfinite\t4
    3\tbiased\t2/3\tinfinite\t8
    4\tbiased\t3/4\tinfinite\t12

    """
  with_tool(() => {
    expect run_command("- --for k=1..4 --each", input: source)
      == CommandResult { exit_code: 1, stdout: expected }
  })
}

const rounding = "const n = 200\nresults 0 to n - 1\nreturn (bits(8) * n + 128) >> 8\n"
const odd_only = "const n = 2; results 0 to n - 1; return bits(8) % n | 1\n"

// Returns the messages for these bounds, of a recipe that can return the bound itself.
fn overshoots(bounds: [Int], line: Int) -> Text {
  bounds
    .map(n => "bias: n = {n}: line {line}: this can return {n}, but the results are 0 to {n - 1}\n")
    .join("")
}

test "--keep-going reports on the counted values, and explains six of the others" with scenarios {
  stdout = """
    verdict        biased
    values of n    1 to 256 (256 in all)
    uniform for    256 (1 in all)
    biased for     129 to 255 (127 in all)
    refused for    1 to 128 (128 in all)
    worst distance n = 181: 3975/23168 (about 0.171573)
    worst ratio    n = 129: 2
    most bits      n = 129: 8

    """
  stderr = overshoots([1, 2, 3, 4, 5, 6], line: 3)
  with_tool(() => {
    expect run_command("- --for n=1..256 --keep-going", input: rounding)
      == CommandResult { exit_code: 1, stdout, stderr }
  })
}

test "--keep-going counts the values between refused ones" with scenarios {
  stdout = """
    verdict        biased
    values of n    2 to 15 (14 in all)
    uniform for    none
    biased for     2, 4, 6, 8, 10, 12, ... (7 in all)
    refused for    3, 5, 7, 9, 11, 13, ... (7 in all)
    worst distance n = 2: 1/2 (0.5)
    worst ratio    n = 2: infinite
    most bits      n = 2: 8

    """
  stderr = overshoots([3, 5, 7, 9, 11, 13], line: 1)
  with_tool(() => {
    expect run_command("- --keep-going --for n=2..15", input: odd_only)
      == CommandResult { exit_code: 1, stdout, stderr }
  })
}

test "--keep-going says so if nothing was refused" with scenarios {
  source = """
    const n = 6
    results 0 to n - 1
    try forever \{ x = bits(3); reject if x >= n }
    return x
    """
  stdout = """
    verdict        uniform
    values of n    5 to 8 (4 in all)
    uniform for    5 to 8 (4 in all)
    biased for     none
    refused for    none
    worst distance n = 5: 0
    worst ratio    n = 5: 1
    most bits      n = 5: 24/5 (4.8)

    """
  with_tool(() => {
    expect run_command("- --for n=5..8 --keep-going", input: source) == CommandResult { stdout }
  })
}

test "a refusal among uniform values leaves a sweep undecided, with the lowest one's exit"
    with scenarios {
  source = "const n = 1; results 0 to 1; return bits(n) % 2 + (n == 2 or n == 20001)"
  mistake = "line 1: this can return 2, but the results are 0 to 1"
  stdout = """
    verdict        undecided
    values of n    1 to 3 (3 in all)
    uniform for    1, 3 (2 in all)
    biased for     none
    refused for    2 (1 in all)
    worst distance n = 1: 0
    worst ratio    n = 1: 1
    most bits      n = 3: 3

    """
  with_tool(() => {
    expect run_command("- --for n=1..3 --keep-going", input: source)
      == CommandResult { exit_code: 2, stdout, stderr: "bias: n = 2: {mistake}\n" }

    // A draw of 20,000 bits is too large.
    for (list, exit_code) in [("1,2,20000", 2), ("1,20000,20001", 3)] {
      mixed = run_command("- --for n={list} --keep-going", input: source)
      expect mixed.exit_code == exit_code and mixed.stderr.lines().size == 2
      expect mixed.stdout.starts_with("verdict        undecided\n")
    }
  })
}

test "if every value is refused, --keep-going gives only the lowest one's message" with scenarios {
  with_tool(() => {
    expect run_command("- --for n=5..9 --keep-going --each", input: rounding)
      == CommandResult { exit_code: 2, stderr: overshoots([5], line: 3) }
  })
}

test "--keep-going with one value gives the ordinary report" with scenarios {
  stdout = """
    verdict        biased
    results        0 to 3 (4 in all)
    counted by     enumeration
    total weight   256
    most likely    1, 3
                   weight 128 each, chance 1/2 (0.5)
    least likely   0, 2
                   weight 0 each, chance 0
    distance       1/2 (0.5)
    ratio          infinite
    expected bits  8

    """
  with_tool(() => {
    expect run_command("- --for n=4 --keep-going", input: odd_only)
      == CommandResult { exit_code: 1, stdout }
  })
}

test "--keep-going doesn't lift the limit on values" with scenarios {
  stderr = "bias: too large to count: --for has more than 100,000 values\n"
  with_tool(() => {
    expect run_command("- --for n=1..100001 --keep-going", input: rounding)
      == CommandResult { exit_code: 3, stderr }
  })
}

test "--keep-going changes nothing unless a sweep counts a value" with scenarios {
  source = each(rounding, "const n = 4; results 0 to; return 0")
  command = each(
    "-",
    "- --for n=1",
    "- --for k=1..256",
    "- --for n=256,,1",
    "- --for n=1..256 --max-steps 9",
  )
  with_tool(() => {
    expect run_command("{command} --keep-going", input: source)
      == run_command(command, input: source)
  })
}

test "--each lists a refused value in its place, with its cause" with scenarios {
  source = """
    const k = 3
    shuffle k
    for i from k - 1 down to 1 \{ swap i, bits(4) % (i + 1) }
    """
  stdout = """
    verdict        biased
    values of k    -1, 2 to 4, 300 (5 in all)
    uniform for    2 (1 in all)
    biased for     3 to 4 (2 in all)
    refused for    -1, 300 (2 in all)
    worst distance k = 3: 1/24 (about 0.0416667)
    worst ratio    k = 3: 6/5 (1.2)
    most bits      k = 4: 12

    -1\tmistake\t-\t-\t-
    2\tuniform\t0\t1\t4
    3\tbiased\t1/24\t6/5\t8
    4\tbiased\t1/24\t6/5\t12
    300\ttoo large\t-\t-\t-

    """
  stderr = """
    bias: k = -1: line 2: the number of items can't be -1
    bias: k = 300: line 2: too large to count: the number of items is over 256

    """
  with_tool(() => {
    expect run_command("- --for k=300,2..4,-1 --keep-going --each", input: source)
      == CommandResult { exit_code: 1, stdout, stderr }
  })
}

test "a value that uses up its steps leaves the next one all of its own" with scenarios {
  source = "const n = 1; results 0 to 1; return bits(9 - n) % 2"
  with_tool(() => {
    swept = run_command(
      "- --for n=1,8 --keep-going --each --method enumeration --max-steps 1000",
      input: source,
    )
    expect swept.exit_code == 3
    expect swept.stdout.ends_with("\n\n1\ttoo large\t-\t-\t-\n8\tuniform\t0\t1\t1\n")
    expect swept.stderr
      == "bias: n = 1: line 1: too large to count: it takes more than 1,000 steps\n"
  })
}

const asks_for_parentheses =
  "languages differ on whether `&` or `==` goes first, so add parentheses to say which"

fn rejecting(condition: Str) -> Text {
  "results 0 to 2\ntry forever \{\n  x = bits(2)\n  reject if {condition}\n}\nreturn x\n"
}

test "a condition that C reads in another way gets no verdict" with scenarios {
  with_tool(() => {
    expect run_command("-", input: rejecting("x & 3 == 3"))
      == CommandResult { exit_code: 2, stderr: "bias: line 4: {asks_for_parentheses}\n" }
  })
}

test "with parentheses, each reading of that condition gets its own verdict" with scenarios {
  uniform = """
    verdict        uniform
    results        0 to 2 (3 in all)
    counted by     enumeration
    total weight   3
    most likely    all of them
                   weight 1 each, chance 1/3 (about 0.333333)
    least likely   all of them
                   weight 1 each, chance 1/3 (about 0.333333)
    distance       0
    ratio          1
    expected bits  8/3 (about 2.66667)

    """
  biased = """
    verdict        biased
    results        0 to 2 (3 in all)
    counted by     enumeration
    total weight   2
    most likely    0, 2
                   weight 1 each, chance 1/2 (0.5)
    least likely   1
                   weight 0, chance 0
    distance       1/3 (about 0.333333)
    ratio          infinite
    expected bits  4

    """
  with_tool(() => {
    clear = rejecting("(x & 3) == 3 or x & 1 and u8(x | 4) > 6 or x >> 1 == 2")
    expect run_command("-", input: clear) == CommandResult { stdout: uniform }
    expect run_command("-", input: rejecting("x & (3 == 3)"))
      == CommandResult { exit_code: 1, stdout: biased }
  })
}

test "missing parentheses end a sweep at once, even in a part that's skipped" with scenarios {
  source = """
    const n = 3
    results 0 to n - 1
    x = bits(8)
    if n == 2 and 0 == x xor 255 \{ return 0 }
    return x % n
    """
  list = each("1..4", "3..4")
  message = "languages differ on whether `xor` or `==` goes first, so add parentheses to say which"
  with_tool(() => {
    expect run_command("- --for n={list} --keep-going", input: source)
      == CommandResult { exit_code: 2, stderr: "bias: line 4: {message}\n" }
  })
}

test "a value of --for needs those parentheses too" with scenarios {
  stderr = "bias: --for: `7&3==3`: {asks_for_parentheses}\n"
  with_tool(() => {
    expect run_command("- --for n=2,7&3==3 --keep-going", input: remainder)
      == CommandResult { exit_code: 2, stderr }
  })
}

test "an exponent or a shift that's too large is named, and no number is blamed" with scenarios {
  (result, culprit) = each(("1 ** 20000", "exponent"), ("bits(1) >> 20000", "shift"))
  stderr = "bias: line 2: too large to count: the {culprit} is above 16384\n"
  with_tool(() => {
    expect run_command("-", input: "results 0 to 1\nreturn {result}\n")
      == CommandResult { exit_code: 3, stderr }
  })
}

test "a shuffle that swaps each item with any item is biased, though each choice is fair"
    with scenarios {
  source = """
    shuffle 3
    for i from 0 to 2 \{
      try forever \{ j = bits(2); reject if j == 3 }
      swap i, j
    }
    """
  stdout = """
    verdict        biased
    results        the orders of 3 items (6 in all)
    counted by     interval arithmetic
    total weight   27
    most likely    [0 2 1], [1 0 2], [1 2 0]
                   weight 5 each, chance 5/27 (about 0.185185)
    least likely   [0 1 2], [2 0 1], [2 1 0]
                   weight 4 each, chance 4/27 (about 0.148148)
    distance       1/18 (about 0.0555556)
    ratio          5/4 (1.25)
    expected bits  8

    [0 1 2]\t4
    [0 2 1]\t5
    [1 0 2]\t5
    [1 2 0]\t5
    [2 0 1]\t4
    [2 1 0]\t4

    """
  with_tool(() => {
    expect run_command("- --each --method intervals", input: source)
      == CommandResult { exit_code: 1, stdout }
  })
}

test "a capped loop's report counts the inputs for all of its tries" with scenarios {
  source = """
    results 1 to 6
    try 3 times \{ x = bits(3); reject if x >= 6 } fallback \{ x = x % 6 }
    return x + 1
    """
  stdout = """
    verdict        biased
    results        1 to 6 (6 in all)
    counted by     enumeration
    total weight   512
    most likely    1, 2
                   weight 88 each, chance 11/64 (0.171875)
    least likely   3, 4, 5, 6
                   weight 84 each, chance 21/128 (about 0.164063)
    distance       1/96 (about 0.0104167)
    ratio          22/21 (about 1.04762)
    expected bits  63/16 (3.9375)

    """
  with_tool(() => {
    expect run_command("-", input: source) == CommandResult { exit_code: 1, stdout }
  })
}

test "Lemire's method is uniform for a bound of ten digits" with scenarios {
  source = """
    const n = 10**9 + 7
    results 0 to n - 1
    try forever \{ m = bits(64) * n; reject if u64(m) < u64(-n) % n }
    return m >> 64
    """
  stdout = """
    verdict        uniform
    results        0 to 1000000006 (1000000007 in all)
    counted by     interval arithmetic
    total weight   18446744073127207608
    most likely    all of them
                   weight 18446743944 each, chance 1/1000000007 (about 1e-9)
    least likely   all of them
                   weight 18446743944 each, chance 1/1000000007 (about 1e-9)
    distance       0
    ratio          1
    expected bits  147573952589676412928/2305843009140900951 (about 64)

    """
  with_tool(() => {
    expect run_command("-", input: source) == CommandResult { stdout }
  })
}

test "a code's ties are named from its lowest result, even a negative one" with scenarios {
  source = """
    results -5000 to 4999
    x = 0
    for i from 1 to 4 \{ x = x * 10 + bits(8) % 10 }
    return x - 5000
    """
  stdout = """
    verdict        biased
    results        -5000 to 4999 (10000 in all)
    counted by     interval arithmetic
    total weight   4294967296
    most likely    -5000, -4999, -4998, -4997, -4996, -4995 and 1290 more
                   weight 456976 each, chance 28561/268435456 (about 0.000106398)
    least likely   1666, 1667, 1668, 1669, 1676, 1677 and 250 more
                   weight 390625 each, chance 390625/4294967296 (about 9.09495e-5)
    distance       170504973/10485760000 (about 0.0162606)
    ratio          456976/390625 (about 1.16986)
    expected bits  32

    """
  with_tool(() => {
    expect run_command("-", input: source) == CommandResult { exit_code: 1, stdout }
  })
}

test "an undecided sweep lists its values, and exits with 3 if one is too large" with scenarios {
  source = """
    const w = 8
    results 0 to 3
    return bits(w) % 4
    """
  stdout = """
    verdict        undecided
    values of w    2 to 3, 20000 (3 in all)
    uniform for    2 to 3 (2 in all)
    biased for     none
    refused for    20000 (1 in all)
    worst distance w = 2: 0
    worst ratio    w = 2: 1
    most bits      w = 3: 3

    2\tuniform\t0\t1\t2
    3\tuniform\t0\t1\t3
    20000\ttoo large\t-\t-\t-

    """
  stderr = "bias: w = 20000: line 3: too large to count: the number of bits is over 16384\n"
  with_tool(() => {
    expect run_command("- --for w=2..3,20000 --keep-going --each", input: source)
      == CommandResult { exit_code: 3, stdout, stderr }
  })
}

test "`not` applies to all of `x & 3`" with scenarios {
  source = """
    results 0 to 1
    x = bits(3)
    return not x & 3
    """
  stdout = """
    verdict        biased
    results        0 to 1 (2 in all)
    counted by     enumeration
    total weight   8
    most likely    0
                   weight 6, chance 3/4 (0.75)
    least likely   1
                   weight 2, chance 1/4 (0.25)
    distance       1/4 (0.25)
    ratio          3
    expected bits  3

    """
  with_tool(() => {
    expect run_command("-", input: source) == CommandResult { exit_code: 1, stdout }
  })
}

test "a loop that counts its own attempts gets no verdict" with scenarios {
  source = """
    results 0 to 3
    n = 0
    try 3 times \{
      n = n + 1
      reject if bits(1)
    } fallback \{ n = 0 }
    return n
    """
  stderr = "bias: line 4: `n` could carry over from one attempt to the next\n"
  with_tool(() => {
    expect run_command("-", input: source) == CommandResult { exit_code: 2, stderr }
  })
}

test "a recipe that neither method can count in its steps is too large" with scenarios {
  source = """
    results 0 to 5
    x = bits(8)
    return x * x % 6
    """
  stderr = "bias: line 3: too large to count: it takes more than 1,000 steps\n"
  with_tool(() => {
    expect run_command("- --max-steps 1000", input: source)
      == CommandResult { exit_code: 3, stderr }
  })
}
