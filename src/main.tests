// These tests run the real main on a simulated machine. So do those in scenes/, which has a file
// for each subject.
import server/scenarios { run_command }

pub fn with_tool(scene: fn()) { scenarios.run(main, autostart: false, scene) }

test "only one file can be named" with scenarios {
  with_tool(() => {
    ran = run_command("gig.mix other.mix", input: "add track Vox\n")
    expect ran.exit_code == 2 and ran.stdout == "" and ran.stderr.starts_with("mixbus: ")
  })
}
