// Follows README.md's example, and checks that the screen has each of the lines that it shows.
import ./mail
import ./screens { Screen }

const readme: [u8] = embed "../README.md"
const demo: [u8] = embed "../demo/queue.mbox"

test "the example runs as shown" {
  paragraphs = readme.utf8_lossy().split_text("\n\n").map(each => Text(each))
  pictures = paragraphs.filter(each => each.starts_with("    ") and not each.contains("stet build"))
  presses = ["", "\r", "\t\r", "/downtime\r", "j\r"]
  expect pictures.size == presses.size

  var screen = Screen.new(mail.parse_file(demo), columns: 80, rows: 24)
  for at, keys in presses {
    drawn = screen.frame_after(keys).text().lines().map(line => "    {line}".trim_end() + "\n")
    expect drawn.join("").contains("{pictures[at]}\n")
  }
}
