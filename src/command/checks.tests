// The ways in which the tests of the command run it, and look at what it prints and saves.
import server/scenarios { CommandResult, read_file, run_command }
import ../main { with_studio }
import ./studios { StudioFile }

// Saves the page, and returns the printed lines that have these words, with single spaces.
pub fn printed_with(words: Str) -> List<Text> {
  run_command("studio.json -o page.html").stdout
    .lines()
    .filter(line => line.contains(words))
    .map(line => line.words().list().join(" "))
}

pub fn is_on_page(html: Str) -> Bool {
  read_file("page.html") is some(page) and page.contains(html)
}

// Checks that a studio is refused with this message, and that nothing is printed or saved.
pub fn check_refused(file: StudioFile, message: Str) {
  with_studio(file, () => {
    refusal = CommandResult { exit_code: 1, stderr: "wetsize: {message}\n" }
    expect run_command("studio.json") == refusal
    expect run_command("studio.json --out page.html") == refusal
    expect read_file("page.html") is none
  })
}

// Checks all that's printed for a studio, and that the page has each of those rows too.
pub fn check_cards(file: StudioFile, cards: Str) {
  with_studio(file, () => {
    expect run_command("studio.json") == CommandResult { stdout: cards }
    expect run_command("studio.json --out page.html") == CommandResult { stdout: cards }
    for line in cards.lines() {
      words = line.words().list()
      if words.size < 4 or words[words.size - 1].to_int() is none { continue }
      (label, figures) = (words[..words.size - 3].join(" "), words[words.size - 3..])
      expect is_on_page("<tr><td>{label}</td><td>{figures.join("</td><td>")}</td></tr>")
    }
  })
}
