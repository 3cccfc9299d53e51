import io
import server/scenarios { main_host, run_command, start }
import ./main
import ./scenes

// A scene's own data folder exists from the start, so the server is given another.
fn has_data_folder() -> Bool { main_host().run_function(() => io.exists("new")) }

test "a setting that's out of range is named, and no data folder is made" with scenarios {
  scenarios.run(main.main, autostart: false, settings: scenes.tokens, () => {
    cases = [("CLAIM_HOURS", 0), ("CLAIM_HOURS", 87_601), ("SPEND_DAYS", 0), ("SPEND_DAYS", 3_651)]
    for (name, value) in cases {
      refused = run_command("DATA=new {name}={value}")
      expect refused.exit_code == 2 and refused.stderr.contains(name)
      expect not has_data_folder()
    }

    start(["DATA=new", "CLAIM_HOURS=87600", "SPEND_DAYS=3650"])
    expect has_data_folder()
  })
}
