import server/scenarios
import ./transcripts { replies, transcript, with_game }

const readme: [u8] = embed "../README.md"

test "README.md's examples are what its storm prints" with scenarios {
  page = readme.utf8_lossy()
  blocks = page.split_text("```text\n").list()[1..].map(rest => copy rest.cut_text("```").0)
  [opening, odds, review, tells, doubt] = blocks else panic("not five examples")
  with_game(() => {
    typed = "odds, raise 6, drop, review, tells / bet 2, drop /"
    printed = replies(transcript("--seed 7 --flashes 5", typed))
    for (at, example) in [(0, opening), (1, odds), (4, review), (5, tells), (9, doubt)] {
      expect printed[at].contains(example)
    }
  })
}
