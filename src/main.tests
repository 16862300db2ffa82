// These tests run the real main on a simulated machine. The ones here are about its files and exit
// codes. Those in command/ are about what it says of a studio, with a file for each subject.
import server/scenarios { CommandResult, check_all_or_nothing, read_file, run_command, write_file }
import ./command/checks { check_refused }
import ./command/studios {
  ClayEntry, FormEntry, StudioFile, cylinder, even_cup, even_jar, plain, studio_of,
}

const example: Str = embed "../examples/studio.json"
const small_example: Str = embed "../examples/cup.json"
const readme: Str = embed "../README.md"

// Plays a scene on a machine that has this file as studio.json.
pub fn with_studio(file: StudioFile, scene: fn()) { with_studio_text(file.text(), scene) }

fn with_studio_text(text: Str, scene: fn()) {
  scenarios.run(main, autostart: false, files: [("studio.json", text)], scene)
}

test "README.md shows its example's whole file, and all that it prints" with scenarios {
  with_studio_text(small_example, () => {
    ran = run_command("studio.json --out page.html")
    expect ran.exit_code == 0 and ran.stderr.is_empty()
    expect readme.contains("```json\n{small_example}```")
    expect readme.contains("```text\n{ran.stdout}```")
  })
}

test "each form makes a set in each of its clays, from the largest piece down" with scenarios {
  with_studio_text(example, () => {
    titles = run_command("studio.json").stdout.lines().filter(line => line.starts_with("No. "))
    expect titles[..5] == [
      "No. 1: Tea cup (찻잔), 120 ml, in Gangjin",
      "No. 2: Tea cup (찻잔), 60 ml, in Gangjin",
      "No. 3: Tea cup (찻잔), 120 ml, in Icheon",
      "No. 4: Tea cup (찻잔), 60 ml, in Icheon",
      "No. 5: Temple bowl (발우), 900 ml, in Gangjin",
    ]
  })
}

test "a mistake in the file exits with 1, and says where it is" with scenarios {
  check_refused(
    StudioFile { clays: [ClayEntry { ..plain, shrinkage: (5, 70) }], forms: [even_cup] },
    `line 2: "clays[0].shrinkage.fired_percent": must be 0 to 50`,
  )
}

test "a file that can't be read exits with 2" with scenarios {
  with_studio(studio_of(even_cup), () => {
    expect run_command("x")
      == CommandResult { exit_code: 2, stderr: "wetsize: \"x\": no such file or folder\n" }
  })
}

test "--out saves a jar's cards and templates, with its name escaped" with scenarios {
  with_studio(studio_of(FormEntry { ..even_jar, name: "<b>Jar & lid" }), () => {
    expect run_command("studio.json --out page.html") == run_command("studio.json")

    page = read_file("page.html") else panic("it was saved")
    captions = page.split_text("<figcaption>").list()[1..].map(rest => rest.cut('<').0)
    expect captions == [
      "No. 1, wet inside",
      "No. 1, wet outside",
      "No. 1, trimming",
      "No. 1 lid, wet inside",
      "No. 1 lid, trimming",
    ]

    expect page.contains("<tr><td>Flange, at most</td><td>93</td><td>89</td><td>75</td></tr>")
    expect page.contains("&lt;b&gt;Jar &amp; lid") and not page.contains("<b>")
  })
}

test "--out never replaces the studio's file" with scenarios {
  file = studio_of(each(even_cup, FormEntry { ..cylinder, foot_mm: none }))
  with_studio(file, () => {
    expect run_command("studio.json --out ./studio.json")
      == CommandResult { exit_code: 2, stderr: "wetsize: --out names the studio's own file\n" }
    expect read_file("studio.json") == file.text()
  })
}

test "whatever fails, the page is the old one or the new one" with scenarios {
  with_studio(studio_of(even_cup), () => {
    write_file("page.html", "old")
    check_all_or_nothing("studio.json --out page.html")
  })
}
