// These tests run the real main on a simulated machine.
import server/scenarios { CommandResult, run_command }

fn with_studio(text: Str, scene: fn()) {
  scenarios.run(main, autostart: false, files: [("studio.json", text)], scene)
}

const one_cup = `
  {"clays": [
    {"name": "Gangjin", "shrinkage": {"trimming_percent": 5, "fired_percent": 20}}
  ], "forms": [
    {"name": "Cup", "kind": "cup", "clays": ["Gangjin"], "capacities_ml": [300],
     "outline": [{"height": 0, "diameter": 1}, {"height": 1, "diameter": 1}],
     "wall_mm": 4, "glaze_mm": 1, "foot_mm": 4}
  ]}
  `

test "prints each clay's allowance" with scenarios {
  with_studio(one_cup, () => {
    expect run_command("studio.json")
      == CommandResult { stdout: "Gangjin: throw 125 mm for 100 mm\n" }
  })
}

test "a mistake in the file exits with 1, and says where it is" with scenarios {
  with_studio(one_cup.replace("20", "70"), () => {
    stderr = "wetsize: line 2: \"clays[0].shrinkage.fired_percent\": must be 0 to 50\n"
    expect run_command("studio.json") == CommandResult { exit_code: 1, stderr }
  })
}

test "a file that can't be read exits with 2" with scenarios {
  with_studio(one_cup, () => {
    expect run_command("x")
      == CommandResult { exit_code: 2, stderr: "wetsize: \"x\": no such file or folder\n" }
  })
}
