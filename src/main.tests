// These tests run the real main on a simulated machine, whose clock starts in March 2027.
import server/scenarios { CommandResult, run_command, wait, write_file }
import ./model { Workload }

// Runs a command that has to succeed, and returns what it printed.
fn output_of(command: Str, input: Str = "") -> Text {
  result = run_command(command, input)
  expect result.exit_code == 0 and result.stderr == ""
  result.stdout
}

fn expect_refusal(command: Str, message: Str, input: Str = "") {
  expect run_command(command, input)
    == CommandResult { exit_code: 1, stderr: "burrows: {message}\n" }
}

fn with_store(scene: fn()) {
  scenarios.run(main, autostart: false, () => {
    expect output_of("init colony --page-size 256") == ""
    scene()
  })
}

test "the present, a past moment and a history" with scenarios {
  with_store(() => {
    expect output_of("show colony") == ""
    expect output_of("set colony 12 'one egg' --at 2025-05-01") == ""
    expect output_of("set colony 3 vacant --at 2025-05-01") == ""
    expect output_of("set colony 12 chick --at 2025-07-01T10:30:00+01:00") == ""

    vacant = "2025-05-01T00:00:00Z 3 vacant\n"
    egg = "2025-05-01T00:00:00Z 12 one egg\n"
    chick = "2025-07-01T09:30:00Z 12 chick\n"
    expect output_of("show colony") == vacant + chick
    expect output_of("show colony --at 2025-07-01T09:30:00Z") == vacant + chick
    expect output_of("show colony --at 2025-07-01T09:29:59.999999Z") == vacant + egg
    expect output_of("show colony --at 2025-04-30") == ""
    expect output_of("show colony --burrows 4-12") == chick
    expect output_of("show colony --burrows 12 --at 2025-06-01") == egg
    expect output_of("history colony 12") == egg + chick
    expect output_of("history colony 13") == ""
  })
}

test "an update with no time is made now" with scenarios {
  with_store(() => {
    wait(1s)
    before = Clock.now().micros()
    _ = output_of("set colony 1 egg")
    recorded = notation.parse_time(output_of("show colony").cut(' ').0)
    expect recorded is some(time) and before <= time <= Clock.now().micros()
  })
}

test "a refused command says why, and changes nothing" with scenarios {
  with_store(() => {
    _ = output_of("set colony 1 egg --at 2025-05-01")
    expect_refusal("init colony", "there's already a store here")
    expect_refusal("show elsewhere", "there's no store here")
    expect_refusal("set . 1 egg", "there's no store here")
    expect_refusal("set colony 2 ' '", "the status is blank")
    expect_refusal("set colony 2 egg --at 2205-05-01", "that time is in the future")
    expect_refusal(
      "set colony 2 egg --at 2025-04-30",
      "the store already has a later update, at 2025-05-01T00:00:00Z",
    )
    expect_refusal(
      "set colony 1 chick --at 2025-05-01",
      "the burrow already has another status for that moment: egg",
    )
    expect_refusal(
      "set colony 2 {"x".repeat(83)}",
      "the status is longer than the 82 bytes that this store's pages allow",
    )
    expect output_of("show colony") == "2025-05-01T00:00:00Z 1 egg\n"
  })
}

test "a wrong command line exits with 2" with scenarios {
  with_store(() => {
    for command in [
      "init other --share 101",
      "init other --page-size 1000",
      "set colony -1 egg",
      "show colony --at May",
      "show colony --burrows 9-1",
    ] {
      expect run_command(command).exit_code == 2
    }
  })
}

test "a file is loaded, and loading it again adds nothing" with scenarios {
  with_store(() => {
    write_file("survey", "\u{feff}# May\r\n2025-05-01 2 egg\r\n\r\n2025-05-02 1 vacant")
    expect output_of("load colony survey") == "2 recorded, 0 already there\n"
    expect output_of("load colony survey") == "0 recorded, 2 already there\n"
    expect output_of("load colony -", "2025-05-03 1 egg\n") == "1 recorded, 0 already there\n"
    expect output_of("show colony") == "2025-05-03T00:00:00Z 1 egg\n2025-05-01T00:00:00Z 2 egg\n"
  })
}

test "one bad line refuses the whole load" with scenarios {
  with_store(() => {
    expect_refusal(
      "load colony",
      "line 3: the status is blank",
      "2025-05-02 1 egg\n\n2025-05-02 2\n",
    )
    expect_refusal(
      "load colony",
      "line 2: the store already has a later update, at 2025-05-02T00:00:00Z",
      "2025-05-02 1 egg\n2025-05-01 2 egg\n",
    )
    expect output_of("show colony") == ""
    expect run_command("load colony missing").exit_code == 4
  })
}

fn lines_of(updates: [Update]) -> Text {
  updates.map(update => "{notation.format_update(update)}\n").join("")
}

test "the commands answer as a plain list does" (workload: Workload, seed: u32) with scenarios {
  log = model.random_log(workload, seed, 100)
  with_store(() => {
    expect output_of("load colony", lines_of(log[..60])) == "60 recorded, 0 already there\n"
    expect output_of("load colony", lines_of(log)) == "40 recorded, 60 already there\n"
    for update in [log[0], log[50], log[99]] {
      expect output_of("show colony --at {notation.format_time(update.time)}")
        == lines_of(model.colony_at(log, update.time))
      expect output_of("history colony {update.burrow}")
        == lines_of(model.history(log, update.burrow))
    }
  })
}

test "pages and check show a key split and then a time split" with scenarios {
  // Four of these updates fill a page.
  status = "x".repeat(28)
  var input = ""
  for day, burrow in [1, 2, 3, 4, 1, 1, 1] { input.add("2025-05-0{day + 1} {burrow} {status}\n") }

  with_store(() => {
    expect output_of("init eager --page-size 256 --share 40") == ""
    expect output_of("load eager", input) == "7 recorded, 0 already there\n"
    expect output_of("pages eager") == """
      current page 1: burrows 0 and up, the start to now, 3 children
        sealed page 0: burrows 0-2, the start to 2025-05-07T00:00:00Z, 4 entries, 0 copied
        current page 3: burrows 0-2, 2025-05-07T00:00:00Z to now, 2 entries, 1 copied
        current page 2: burrows 3 and up, the start to now, 2 entries, 0 copied

      """
    expect output_of("check eager") == """
      page size: 256
      share: 40%
      updates: 7
      copied entries: 1
      levels: 2
      current pages: 3
      sealed pages: 1
      key splits: 1
      time splits: 1

      """
  })
}
