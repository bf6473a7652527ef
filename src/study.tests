import ./input { Problem }
import ./listings
import ./samples { staged_restoration, two_feeders }

// Changes one byte of the text, or cuts it off there.
fn damaged(text: Str, position: u16, new_byte: u8?) -> Text {
  var bytes = copy text.bytes
  at = Int(position) % bytes.size
  if new_byte is some(byte) { bytes[at] = byte } else { bytes.truncate(at) }
  bytes.utf8_lossy()
}

test "a damaged file is either understood or refused" (is_log: Bool, position: u16, new_byte: u8?) {
  var network = File { name: "net.csv", text: two_feeders }
  var log = File { name: "log.csv", text: staged_restoration }
  edit victim = if is_log { log } else { network }
  victim.text = damaged(victim.text, position, new_byte)

  choices = Choices { shortest: 5m, from: none, to: none, local_zone: none }
  study = Study([network], [log], choices) catch Problem(_) { return }
  expect listings.outages(study).lines().size == 1 + study.interruptions.size
}
