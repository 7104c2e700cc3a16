// These tests run the real main on a simulated machine, with README.md's example. The other tests
// of the whole command are in command/, with a file for each subject.
import server/scenarios { CommandResult, run_command, start_command }

const example_fleet: [u8] = embed "../example/fleet.json"
const example_history: [u8] = embed "../example/history.csv"

// Runs the scene on a machine that has the command, and the example's two files.
pub fn with_tool(scene: fn()) {
  scenarios.run(main, autostart: false, files: [], () => {
    scenarios.write_file("fleet.json", example_fleet)
    scenarios.write_file("history.csv", example_history)
    scene()
  })
}

test "the example in the README" with scenarios {
  expected = """
    Forecast peak demand up to 2027-12-31
    host   millicores  capacity      MB  capacity
    alder       4,500     8,000  18,048    32,768
    birch       5,268     8,000  10,048    24,576
    cedar       2,900     8,000   3,072    16,384

    If alder fails: UNSAFE
      birch is overloaded by 1,472 MB
      The smallest capacity that prevents the overload:
        add 1,472 MB to birch
    If birch fails: safe
    If cedar fails: safe

    Unsafe failures: 1 of 3.

    """

  with_tool(() => {
    expect run_command("fleet.json history.csv --until 2027-12-31")
      == CommandResult { exit_code: 1, stdout: expected }

    plan =
      "Plan for every failure:\n  buy 1 of fast at 2,000 each\n  The cheapest order costs 2,000.\n"
    expect run_command("fleet.json history.csv --until 2027-12-31 --plan")
      == CommandResult { exit_code: 1, stdout: "{expected}\n{plan}" }
  })
}

test "the example passes with the suggested memory, and not with a megabyte less" with scenarios {
  with_tool(() => {
    scenarios.write_file("fleet.json", example_fleet.replace("24576", "26048"))
    enough = run_command("fleet.json history.csv --until 2027-12-31")
    expect enough.exit_code == 0
    expect enough.stdout.ends_with("\nThe cluster survives the loss of any one host.\n")

    scenarios.write_file("fleet.json", example_fleet.replace("24576", "26047"))
    short = run_command("fleet.json history.csv --until 2027-12-31")
    expect short.exit_code == 1 and short.stdout.contains("add 1 MB to birch\n")
  })
}

test "lost output exits with 3" with scenarios {
  with_tool(() => {
    process = start_command("fleet.json history.csv --until 2027-12-31")
    process.close_output()
    expect process.wait_for_exit(1m) == 3
  })
}
