// The report on a single recipe.
import server/scenarios { CommandResult, run_command }
import ../main { with_tool }

test "a biased recipe is reported, and exits with 1" with scenarios {
  expected = """
    verdict        biased
    results        1 to 6 (6 in all)
    counted by     enumeration
    total weight   256
    most likely    1, 2, 3, 4
                   weight 43 each, chance 43/256 (about 0.167969)
    least likely   5, 6
                   weight 42 each, chance 21/128 (about 0.164063)
    distance       1/192 (about 0.00520833)
    ratio          43/42 (about 1.02381)
    expected bits  8

    """
  listing = "\n1\t43\n2\t43\n3\t43\n4\t43\n5\t42\n6\t42\n"
  with_tool(() => {
    expect run_command("die") == CommandResult { exit_code: 1, stdout: expected }
    expect run_command("die --each") == CommandResult { exit_code: 1, stdout: expected + listing }
  })
}

test "a uniform recipe is reported, and exits with 0" with scenarios {
  expected = """
    verdict        uniform
    results        0 to 3 (4 in all)
    counted by     enumeration
    total weight   32
    most likely    all of them
                   weight 8 each, chance 1/4 (0.25)
    least likely   all of them
                   weight 8 each, chance 1/4 (0.25)
    distance       0
    ratio          1
    expected bits  5

    """
  with_tool(() => {
    expect run_command("-", input: "results 0 to 3; return bits(5) & 3")
      == CommandResult { stdout: expected }
  })
}

test "a result that stands alone is named alone, however slight its bias" with scenarios {
  expected = """
    verdict        biased
    results        -1 to 1 (3 in all)
    counted by     interval arithmetic
    total weight   18446744073709551616
    most likely    -1
                   weight 6148914691236517206, chance 3074457345618258603/9223372036854775808 (about 0.333333)
    least likely   0, 1
                   weight 6148914691236517205 each, chance 6148914691236517205/18446744073709551616 (about 0.333333)
    distance       1/27670116110564327424 (about 3.61401e-20)
    ratio          6148914691236517206/6148914691236517205 (about 1)
    expected bits  64

    """
  with_tool(() => {
    expect run_command("-", input: "results -1 to 1; return bits(64) % 3 - 1")
      == CommandResult { exit_code: 1, stdout: expected }
  })
}

test "the ratio is infinite if a declared result never comes out" with scenarios {
  expected = """
    verdict        biased
    results        0 to 2 (3 in all)
    counted by     enumeration
    total weight   2
    most likely    0, 1
                   weight 1 each, chance 1/2 (0.5)
    least likely   2
                   weight 0, chance 0
    distance       1/3 (about 0.333333)
    ratio          infinite
    expected bits  1

    """
  with_tool(() => {
    expect run_command("-", input: "results 0 to 2\nreturn bits(1)\n")
      == CommandResult { exit_code: 1, stdout: expected }
  })
}

test "a long tie is cut short" with scenarios {
  with_tool(() => {
    printed = run_command("-", input: "results 0 to 99; return bits(8) % 100").stdout
    expect printed.contains("least likely   56, 57, 58, 59, 60, 61 and 38 more\n")
  })
}

test "a code's ties are named from its lowest result, even a negative one" with scenarios {
  source = """
    results -5000 to 4999
    x = 0
    for i from 1 to 4 \{ x = x * 10 + bits(8) % 10 }
    return x - 5000
    """
  stdout = """
    verdict        biased
    results        -5000 to 4999 (10000 in all)
    counted by     interval arithmetic
    total weight   4294967296
    most likely    -5000, -4999, -4998, -4997, -4996, -4995 and 1290 more
                   weight 456976 each, chance 28561/268435456 (about 0.000106398)
    least likely   1666, 1667, 1668, 1669, 1676, 1677 and 250 more
                   weight 390625 each, chance 390625/4294967296 (about 9.09495e-5)
    distance       170504973/10485760000 (about 0.0162606)
    ratio          456976/390625 (about 1.16986)
    expected bits  32

    """
  with_tool(() => {
    expect run_command("-", input: source) == CommandResult { exit_code: 1, stdout }
  })
}

test "a capped loop's report counts the inputs for all of its tries" with scenarios {
  source = """
    results 1 to 6
    try 3 times \{ x = bits(3); reject if x >= 6 } fallback \{ x = x % 6 }
    return x + 1
    """
  stdout = """
    verdict        biased
    results        1 to 6 (6 in all)
    counted by     enumeration
    total weight   512
    most likely    1, 2
                   weight 88 each, chance 11/64 (0.171875)
    least likely   3, 4, 5, 6
                   weight 84 each, chance 21/128 (about 0.164063)
    distance       1/96 (about 0.0104167)
    ratio          22/21 (about 1.04762)
    expected bits  63/16 (3.9375)

    """
  with_tool(() => {
    expect run_command("-", input: source) == CommandResult { exit_code: 1, stdout }
  })
}

test "Lemire's method is uniform for a bound of ten digits" with scenarios {
  source = """
    const n = 10**9 + 7
    results 0 to n - 1
    try forever \{ m = bits(64) * n; reject if u64(m) < u64(-n) % n }
    return m >> 64
    """
  stdout = """
    verdict        uniform
    results        0 to 1000000006 (1000000007 in all)
    counted by     interval arithmetic
    total weight   18446744073127207608
    most likely    all of them
                   weight 18446743944 each, chance 1/1000000007 (about 1e-9)
    least likely   all of them
                   weight 18446743944 each, chance 1/1000000007 (about 1e-9)
    distance       0
    ratio          1
    expected bits  147573952589676412928/2305843009140900951 (about 64)

    """
  with_tool(() => {
    expect run_command("-", input: source) == CommandResult { stdout }
  })
}

test "a shuffle's orders are named and listed, by either method" with scenarios {
  (option, title) = each(("enumeration", "enumeration"), ("intervals", "interval arithmetic"))

  // Of the eight draws, three pick position 0, three pick 1 and two leave the order alone.
  expected = """
    verdict        biased
    results        the orders of 3 items (6 in all)
    counted by     {title}
    total weight   8
    most likely    [0 2 1], [2 1 0]
                   weight 3 each, chance 3/8 (0.375)
    least likely   [1 0 2], [1 2 0], [2 0 1]
                   weight 0 each, chance 0
    distance       1/2 (0.5)
    ratio          infinite
    expected bits  3

    [0 1 2]\t2
    [0 2 1]\t3
    [1 0 2]\t0
    [1 2 0]\t0
    [2 0 1]\t0
    [2 1 0]\t3

    """
  with_tool(() => {
    expect run_command("- --each --method {option}", input: "shuffle 3; swap 2, bits(3) % 3")
      == CommandResult { exit_code: 1, stdout: expected }
  })
}

test "a shuffle that swaps each item with any item is biased, though each choice is fair"
    with scenarios {
  source = """
    shuffle 3
    for i from 0 to 2 \{
      try forever \{ j = bits(2); reject if j == 3 }
      swap i, j
    }
    """
  stdout = """
    verdict        biased
    results        the orders of 3 items (6 in all)
    counted by     interval arithmetic
    total weight   27
    most likely    [0 2 1], [1 0 2], [1 2 0]
                   weight 5 each, chance 5/27 (about 0.185185)
    least likely   [0 1 2], [2 0 1], [2 1 0]
                   weight 4 each, chance 4/27 (about 0.148148)
    distance       1/18 (about 0.0555556)
    ratio          5/4 (1.25)
    expected bits  8

    [0 1 2]\t4
    [0 2 1]\t5
    [1 0 2]\t5
    [1 2 0]\t5
    [2 0 1]\t4
    [2 1 0]\t4

    """
  with_tool(() => {
    expect run_command("- --each --method intervals", input: source)
      == CommandResult { exit_code: 1, stdout }
  })
}
