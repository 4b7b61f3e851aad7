import ../sending/verdict { fine, judged }
import ./facts { FileFacts }

test "the text of a stereo file's verdict says that only the first channel was checked" {
  text = notes(Verdict { ..judged(fine), file: FileFacts { channels: 2 } }, [], Statuses(), 8000)
  expect text.lines()[..2]
    == ["Ready to send. All 8 lines pass.", "Only the first of its 2 channels was checked."]
}
