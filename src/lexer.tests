import json

const sample = `{"a": [1, -0.5e+10, 20E3, true, false, null, {}, []], "é\n": "\ud83d\ude00 😀\\"}`

// Scans the input in pieces of one size, and returns its tokens' bytes.
fn scan_in_pieces(input: [u8], piece_size: Int) -> List<u8> {
  var lexer = Lexer.new(), pending = List<u8>(), seen = List<u8>()
  for piece in input.chunks(piece_size) {
    pending.extend(piece)
    used = lexer.scan(pending, false, (_, bytes) => seen.extend(bytes))
    pending.remove_range(0, used)
  }

  _ = lexer.scan(pending, true, (_, bytes) => seen.extend(bytes))
  seen
}

fn library_accepts(input: [u8]) -> Bool {
  _ = json.parse_with(input, json.Options { allow_duplicates: true }) catch _ { return false }
  true
}

test "valid JSON is accepted" {
  expect is_json(each(sample, "0", "-0", " 1.5 ", "1e5", `""`, "[[]]\r", `"\ud800"`, "null"))
}

test "invalid JSON is refused" {
  expect not is_json(
    each(
      "",
      " ",
      "01",
      "-",
      "1.",
      ".5",
      "1e",
      "1e+",
      "1.2.3",
      "+1",
      "tru",
      "truex",
      "NaN",
      "1 2",
      "[1,]",
      "[,1]",
      "[1}",
      "[",
      "]",
      `{"a"}`,
      `{"a":}`,
      `{"a":1,}`,
      `{a:1}`,
      `{"a":1]`,
      `"a`,
      "\"\t\"",
    )
  )
}

test "bytes that aren't UTF-8 are refused" {
  bad: List<List<u8>> = [[0xFF], [0xC3], [0xC0, 0x80], [0xED, 0xA0, 0x80]]
  for bytes in bad { expect not is_json(concat([`"`, bytes, `"`])) }
}

test "brackets have to match at any depth" {
  opening = `[{"a":[`.repeat(1000)
  expect is_json(opening + "]}]".repeat(1000))
  expect not is_json(opening + "]}]".repeat(500) + "]]]" + "]}]".repeat(499))
}

test "only whitespace is left out, wherever the pieces end" {
  expect scan_in_pieces(sample, each(1..40))
    == `{"a":[1,-0.5e+10,20E3,true,false,null,{},[]],"é\n":"\ud83d\ude00 😀\\"}`.bytes
}

// The proofs about a string's note take this for granted.
test "a string's pieces have whole characters and true counts, wherever the input is split" {
  spellings = ["a", `\ud83d\ude00`, "😀", `\ud83d`, `\ud83d\ude00`, `\ude00`, `\\`, "é", `\u00e9`]
  input = "\"{spellings.join("").repeat(3)}\""
  var lexer = Lexer.new(), pending = List<u8>(), counted = 0, added = 0
  for piece in input.bytes.chunks(each(1..40)) {
    pending.extend(piece)
    added += piece.size
    used = lexer.scan(pending, added == input.size, (token, bytes) => {
      :content(count) = token else return
      expect bytes == List.filled_by(count, at => spellings[(counted + at) % 9]).join("").bytes
      counted += count
    })

    pending.remove_range(0, used)
  }

  expect counted == 27
}

test "a mistake's offset counts the earlier pieces" {
  expect scan_in_pieces("[" + "1,".repeat(20) + "x]", each(1..50)) fails Invalid { offset: 41 }
}

test "agrees with the json library on every change of one byte" {
  for at in 0..sample.size {
    expect not is_json(sample.bytes[..at])
    for byte in 0..=255 {
      var input = copy sample.bytes
      input[at] = u8(byte)
      expect is_json(input) == library_accepts(input)
    }
  }
}
