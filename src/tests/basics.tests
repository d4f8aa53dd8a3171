// What `init`, `set`, `show` and `history` do and refuse, and how the command line is read.
import server/scenarios { main_host, run_command, wait }
import ../main { with_empty_machine }
import ../model
import ../notation
import ../page { Update }
import ../sizes { longest_status, smallest_page }
import ./helpers/commands { expect_refusal, lines_of, output_of, too_long }
import ./helpers/stores { with_store }

test "the present, a past moment and a history" with scenarios {
  with_store(() => {
    expect output_of("show colony") == ""
    expect output_of("set colony 12 'one egg' --at 2025-05-01") == ""
    expect output_of("set colony 3 vacant --at 2025-05-01") == ""
    expect output_of("set colony 12 chick --at 2025-07-01T10:30:00+01:00") == ""

    vacant = "2025-05-01T00:00:00Z 3 vacant\n"
    egg = "2025-05-01T00:00:00Z 12 one egg\n"
    chick = "2025-07-01T09:30:00Z 12 chick\n"
    expect output_of("show colony") == vacant + chick
    expect output_of("show colony --at 2025-07-01T09:30:00Z") == vacant + chick
    expect output_of("show colony --at 2025-07-01T09:29:59.999999Z") == vacant + egg
    expect output_of("show colony --at 2025-04-30") == ""
    expect output_of("show colony --burrows 4-12") == chick
    expect output_of("show colony --burrows 12 --at 2025-06-01") == egg
    expect output_of("history colony 12") == egg + chick
    expect output_of("history colony 13") == ""
  })
}

test "an update with no time is made now" with scenarios {
  with_store(() => {
    wait(1s)
    before = Clock.now().micros()
    _ = output_of("set colony 1 egg")
    recorded = notation.parse_time(output_of("show colony").cut(' ').0)
    expect recorded is some(time) and before <= time <= Clock.now().micros()
  })
}

test "a refused command says why, and changes nothing" with scenarios {
  with_store(() => {
    _ = output_of("set colony 1 egg --at 2025-05-01")
    expect_refusal("init colony", "there's already a store here")
    expect_refusal("show elsewhere", "there's no store here")
    expect_refusal("set . 1 egg", "there's no store here")
    expect_refusal("set colony 2 ' '", "the status is blank")
    expect_refusal("set colony 2 egg --at 2205-05-01", "that time is in the future")
    expect_refusal(
      "set colony 2 egg --at 2025-04-30",
      "the store already has a later update, at 2025-05-01T00:00:00Z, so use amend",
    )
    expect_refusal(
      "set colony 1 chick --at 2025-05-01",
      "the burrow already has another status for that moment: egg",
    )
    expect_refusal("set colony 2 {longest_status}x", too_long)
    expect output_of("show colony") == "2025-05-01T00:00:00Z 1 egg\n"
  })
}

test "a store has a share of 50 and pages of 4096 bytes, unless it's given others" with scenarios {
  with_empty_machine(() => {
    _ = output_of("init colony")
    expect output_of("check colony").starts_with("page size: 4096\nshare: 50%\n")
  })
}

test "the present has every update, even if the clock has been set back" with scenarios {
  with_store(() => {
    _ = output_of("set colony 1 egg --at 2027-03-01")
    main_host().move_clock(-48h)
    expect output_of("show colony") == "2027-03-01T00:00:00Z 1 egg\n"
    expect_refusal(
      "set colony 2 egg",
      "the store already has a later update, at 2027-03-01T00:00:00Z, so use amend",
    )
  })
}

test "the extremes of burrow, time and status, in the largest pages" with scenarios {
  with_empty_machine(() => {
    _ = output_of("init colony --page-size 65536")
    longest = "x".repeat(32_722)
    lines = ["0000", "0001", "1969", "2026"].map(year => {
      "{year}-01-01T00:00:00Z 9223372036854775806 {longest}\n"
    })

    _ = output_of("load colony", lines.join(""))
    expect output_of("history colony 9223372036854775806") == lines.join("")
    expect output_of("show colony --at 9999-12-31") == lines[3]
    expect output_of("show colony --at 0000-01-01") == lines[0]
    expect run_command("set colony 0 {longest}x").exit_code == 1
    expect run_command("set colony 9223372036854775807 egg").stderr
      == "burrows: BURROW: must be a number from 0 to 9223372036854775806 (see --help)\n"
  })
}

test "a survey that visits each burrow twice loads, in the smallest pages" with scenarios {
  survey = List.filled_by(1200, time => Update { time, burrow: time / 2, status: longest_status })
  with_empty_machine(() => {
    _ = output_of("init colony --page-size {smallest_page} --share 10")
    expect output_of("load colony", lines_of(survey)) == "1200 recorded, 0 already there\n"
    expect output_of("show colony") == lines_of(model.colony_at(survey, 1200))
  })
}

test "a wrong command line exits with 2" with scenarios {
  with_store(() => {
    for command in [
      "init other --share 101",
      "init other --page-size 1000",
      "set colony -1 egg",
      "show colony --at May",
      "show colony --burrows 9-1",
      "show colony --revision -1",
      "show colony --revision 1.5",
      "history colony 1 --revision=-1",
      "history colony 1 --revision first",
      "rollback colony",
      "rollback colony ''",
      "rollback colony -1",
      "rollback colony -- -1",
      "rollback colony +0",
      "rollback colony 0.0",
      "rollback colony first",
      "rollback colony 0 0",
    ] {
      expect run_command(command).exit_code == 2
    }
  })
}

test "the help lists rollback" with scenarios {
  with_store(() => { expect output_of("--help").contains("rollback STORE N ") })
}
