// `--for`, with one value or a list of them.
import server/scenarios { CommandResult, run_command }
import ../main { remainder, with_tool }

test "--for with one value gives the ordinary report" with scenarios {
  source = "const low = 1\nresults low to low + 2\nreturn bits(3) % 3 + low\n"
  expected = """
    verdict        biased
    results        -1 to 1 (3 in all)
    counted by     enumeration
    total weight   8
    most likely    -1, 0
                   weight 3 each, chance 3/8 (0.375)
    least likely   1
                   weight 2, chance 1/4 (0.25)
    distance       1/12 (about 0.0833333)
    ratio          3/2 (1.5)
    expected bits  3

    -1\t3
    0\t3
    1\t2

    """
  with_tool(() => {
    expect run_command("- --for low=-1 --each", input: source)
      == CommandResult { exit_code: 1, stdout: expected }
  })
}

test "--for says which value or name is at fault" with scenarios {
  (options, exit_code, message) = each(
    ("n=0", u8(2), "n = 0: line 2: there are no results from 0 to -1"),
    ("n=3 --max-steps 9", u8(3), "n = 3: line 3: too large to count: it takes more than 9 steps"),
    ("k=3", u8(2), "--for: `k` isn't a constant declared before `results` or `shuffle`"),
  )
  with_tool(() => {
    expect run_command("- --for {options}", input: remainder)
      == CommandResult { exit_code, stderr: "bias: {message}\n" }
  })
}

test "--for is given once, with a name and a list" with scenarios {
  (options, message) = each(
    ("n=1 --for n=1", "only be given once"),
    ("n=1 --each --each --for=n=2", "only be given once"),
    ("n", "NAME="),
  )
  with_tool(() => {
    refused = run_command("- --for {options}", input: remainder)
    expect refused.exit_code == 2 and refused.stdout == "" and refused.stderr.contains(message)
  })
}

test "a list with a comma or a range is a sweep, even of one value" with scenarios {
  list = each("3..3", "3,3")
  with_tool(() => {
    printed = run_command("- --for n={list}", input: remainder).stdout
    expect printed.starts_with("verdict        biased\nvalues of n    3 (1 in all)\n")
  })
}

test "a sweep takes its values once each, and exits with 0 if all are uniform" with scenarios {
  source = """
    const bound = 100
    const width = bit_length(bound - 1)
    results 0 to bound - 1
    try forever \{ x = bits(width); reject if x >= bound }
    return x
    """
  expected = """
    verdict        uniform
    values of bound 1 to 6, 9, 12, 16 to 17, 20, 33, ... (13 in all)
    uniform for    1 to 6, 9, 12, 16 to 17, 20, 33, ... (13 in all)
    biased for     none
    worst distance bound = 1: 0
    worst ratio    bound = 1: 1
    most bits      bound = 33: 128/11 (about 11.6364)

    """
  with_tool(() => {
    expect run_command("- --for bound=2**5+1,3..5,1..4,6,9,0x10..17,12,20,64", input: source)
      == CommandResult { stdout: expected }
  })
}

test "a sweep compares figures exactly, however close they are" with scenarios {
  source = """
    const n = 6
    results 0 to n - 1
    return bits(64) % n
    """
  expected = """
    verdict        biased
    values of n    6, 9223372036854775807 to 9223372036854775810 (5 in all)
    uniform for    9223372036854775808 (1 in all)
    biased for     6, 9223372036854775807, 9223372036854775809 to 9223372036854775810 (4 in all)
    worst distance n = 9223372036854775810: 4611686018427387903/21267647932558653971072598982912901120 (about 2.1684e-19)
    worst ratio    n = 9223372036854775809: 2
    most bits      n = 6: 64

    """
  with_tool(() => {
    expect run_command("- --for n=6,2**63-1..2**63+2", input: source)
      == CommandResult { exit_code: 1, stdout: expected }
  })
}

test "--each lists the values of a sweep" with scenarios {
  source = """
    const n = 6
    results 0 to n - 1
    return bits(8) % n
    """
  expected = """
    verdict        biased
    values of n    1 to 7 (7 in all)
    uniform for    1 to 2, 4 (3 in all)
    biased for     3, 5 to 7 (4 in all)
    worst distance n = 7: 3/448 (about 0.00669643)
    worst ratio    n = 7: 37/36 (about 1.02778)
    most bits      n = 1: 8

    1\tuniform\t0\t1\t8
    2\tuniform\t0\t1\t8
    3\tbiased\t1/384\t86/85\t8
    4\tuniform\t0\t1\t8
    5\tbiased\t1/320\t52/51\t8
    6\tbiased\t1/192\t43/42\t8
    7\tbiased\t3/448\t37/36\t8

    """
  with_tool(() => {
    expect run_command("- --for n=1..7 --each", input: source)
      == CommandResult { exit_code: 1, stdout: expected }
  })
}

test "an infinite ratio beats any number, and ties with itself" with scenarios {
  source = """
    const k = 3
    shuffle k
    for i from k - 1 down to 1 \{ swap i, bits(4) % i }
    """
  expected = """
    verdict        biased
    values of k    1 to 4 (4 in all)
    uniform for    1 (1 in all)
    biased for     2 to 4 (3 in all)
    worst distance k = 4: 3/4 (0.75)
    worst ratio    k = 2: infinite
    most bits      k = 4: 12

    1\tuniform\t0\t1\t0
    2\tbiased\t1/2\tinfinite\t4
    3\tbiased\t2/3\tinfinite\t8
    4\tbiased\t3/4\tinfinite\t12

    """
  with_tool(() => {
    expect run_command("- --for k=1..4 --each", input: source)
      == CommandResult { exit_code: 1, stdout: expected }
  })
}

test "each value of a sweep gets the method, and all of the steps" with scenarios {
  stderr = "bias: n = 1: line 3: too large to count: it takes more than 1,000 steps\n"
  with_tool(() => {
    command = "- --for n=1..200 --max-steps 1000"
    expect run_command(command, input: remainder).exit_code == 1
    expect run_command("{command} --method enumeration", input: remainder)
      == CommandResult { exit_code: 3, stderr }
  })
}

test "a sweep ends at the lowest value that goes wrong, and prints nothing" with scenarios {
  source = "const n = 4; results 0 to n - 1; return bits(8) / (256 / n)\n"
  stderr = "bias: n = 3: line 1: this can return 3, but the results are 0 to 2\n"
  with_tool(() => {
    expect run_command("- --for n=5..6,1..4", input: source)
      == CommandResult { exit_code: 2, stderr }
  })
}

test "too many values are refused before any is counted" with scenarios {
  stderr = "bias: too large to count: --for has more than 100,000 values\n"
  with_tool(() => {
    expect run_command("- --for n=0..2**64", input: remainder)
      == CommandResult { exit_code: 3, stderr }
  })
}

test "text that can't be parsed isn't blamed on a value" with scenarios {
  (source, list) = ("const n = 4; results 0 to; return 0", each("3", "1..3"))
  with_tool(() => {
    expect run_command("- --for n={list}", input: source) == run_command("-", input: source)
  })
}
