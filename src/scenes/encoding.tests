// Lines that aren't UTF-8.
import server/scenarios
import ./helpers { Report, send, with_server }

with scenarios

const bad_encoding = "ERR encoding: the line has a character that can't be read; send it in UTF-8"

// The line, with these bytes in place of its *.
fn with_bytes(line: Str, bytes: [u8]) -> List<u8> {
  (before, after) = line.cut('*')
  concat([before, bytes, after else panic("it has a *")])
}

test "a report or a correction in another encoding is refused, and the connection stays open" {
  with_server(() => {
    // Ленина in Windows-1251, and José Núñez in Windows-1252.
    street: List<u8> = [0xcb, 0xe5, 0xed, 0xe8, 0xed, 0xe0]
    name = concat(["Jos", [0xe9], " N", [0xfa, 0xf1], "ez"])
    expect send("intake", with_bytes(Report { address: "* 12" }.line(), street)) == bad_encoding
    expect send("intake", with_bytes(Report { name: "*" }.line(), name)) == bad_encoding
    expect Report { address: "12 Pe\u{fffd}a St" }.send() == bad_encoding
    expect Report { address: "12 Peña St" }.send() == "OK complaint 1 opened incident 1"

    expect send("intake", with_bytes("correct 1 address 14 Pe*a St", [0xf1])) == bad_encoding
    expect send("intake", "show 1").contains("music at 12 Peña St (40.730000,-73.980000)\n")
  })
}

// Part of a word, as some client might send it. A stray byte may or may not complete a character.
type Sent = ascii | accented | kanji | replacement | stray(HighByte)
type HighByte = u8 where it >= 0x80
type SentWord = List<Sent> where it.size <= 6

fn bytes_of(word: [Sent]) -> List<u8> {
  word.flat_map(sent => match sent {
    :ascii => concat(["a"])
    :accented => concat(["ñ"])
    :kanji => concat(["王"])
    :replacement => concat(["\u{fffd}"])
    :stray(byte) => concat([[u8(byte)]])
  })
}

test "an address is saved with every letter that was sent, or it's refused" (word: SentWord) {
  set_time_limit(120s)
  line = each(Report { address: "14 Q*q St" }.line(), "correct 1 address 14 Q*q St")
  bytes = bytes_of(word)
  with_server(() => {
    Report {}.file()
    before = send("staff", "show 1")
    reply = send("staff", with_bytes(line, bytes))
    after = send("staff", "show 1")

    expect not after.contains("\u{fffd}")
    if reply.starts_with("ERR") {
      expect after == before and word.any(sent => sent is :replacement | :stray(_))
    } else {
      expect after.bytes.contains(concat(["music at 14 Q", bytes, "q St ("]))
    }
  })
}

test "the encoding is checked first, wherever the fault is and whatever else is wrong" {
  line = each(
    "REPORT *",
    "report Ann | 555-0101* | now | 1,2 | 12 Oak St | music",
    "report Ann | 555 | never | 91,2 | above Ann | *",
    "correct *",
    "correct 9 phone *",
    "correct x address 555-0101 *",
  )

  // A stray byte, a character that's cut short or too long, a surrogate, and U+FFFD itself.
  faults: List<List<u8>> = [
    [0xff],
    [0xe7, 0x8e],
    [0xc0, 0xaf],
    [0xed, 0xa0, 0x80],
    [0xef, 0xbf, 0xbd],
  ]
  with_server(() => {
    for bytes in faults {
      expect send("staff", with_bytes(line, bytes)) == bad_encoding
    }

    expect send("staff", with_bytes("show *", [0xff])).starts_with("ERR number")
  })
}
