// These tests run the real main on a simulated machine, whose date is 2027-03-01.
import server/scenarios { CommandResult, run_command }

with scenarios

fn at_counter(story: fn()) { scenarios.run(main, autostart: false, story) }

test "it lists the travel days" {
  at_counter(() => {
    expect run_command("FR:2027-03-01:2027-03-02:1GB")
      == CommandResult { stdout: "2027-03-01 FR 1000 MB\n2027-03-02 FR 1000 MB\n" }
  })
}

test "a trip that makes no sense is refused" {
  at_counter(() => {
    run = run_command(each("", "FR", "FR:2027-02-28:2027-03-02:1GB"))
    expect run.exit_code == 2 and run.stdout == ""
  })
}
