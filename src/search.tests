// Which parts of a record `--keep` makes wanted.
import ./helpers { amid, deep, frames, rows, shrunk }

test "each cause in a stack trace stays" {
  input = `{"id":"a41f","stack":"IllegalStateException: checkout`
    + "{frames("web", 20)}\\nCaused by: Timeout"
    + "{frames("pool", 20)}\\nCaused by: deadlock detected{frames("db", 20)}\"}"
  expect shrunk(input, 135, protect: "id", keep: ["Caused by:"])
    == `{"id":"a41f","stack":"[601 chars omitted]\nCaused by: Timeout\n[589 chars omitted]`
      + `\nCaused by: deadlock detected\n[549 chars omitted]"}`
}

test "a match in a long line keeps 200 characters a side, as they were written" {
  input = "\{\"body\":\"{"é".repeat(450)}caf\\u00e9, closed{"z".repeat(330)}café closed"
    + "{"y".repeat(300)}\"}"
  expect shrunk(input, 666, keep: ["café, closed"])
    == "\{\"body\":\"[250 chars omitted]{"é".repeat(200)}caf\\u00e9, closed{"z".repeat(200)}"
      + `[441 chars omitted]"}`
}

test "a number isn't searched" {
  expect shrunk("[{"1,".repeat(50)}404{",1".repeat(50)}]", 60, keep: ["404"]).count("404") == 0
}

test "a string inside 32 branches is searched, but a branch there isn't" {
  expect shrunk(deep(amid("X", 999), 32), 109, keep: ["X"])
    == deep(`"[999 chars omitted]\nX\n[999 chars omitted]"`, 32)
  expect shrunk(deep(amid("X", 999), 33), 200, keep: ["X"]) == deep(`"[1 element omitted]"`, 33)
}

test "a row stays whole if it holds a match at any depth, but not for a name or another case" {
  batch = rows(60, [
    (17, `"status": "failed"`),
    (25, `"failed": 0`),
    (30, `"status": "FAILED"`),
    (41, `"tries": [{"ms": 9, "error": "charge failed"}]`),
  ])

  expect shrunk("\{\"rows\": {batch}}", 165, keep: ["failed"])
    == `{"rows":["[17 elements omitted]",{"sku":17,"status":"failed"},"[23 elements omitted]",`
      + `{"sku":41,"tries":[{"ms":9,"error":"charge failed"}]},"[18 elements omitted]"]}`
}

test "an element of 1,000 bytes is a row, and in a larger one only the passage is wanted" {
  log = "\"log\":\"{"a".repeat(60)}\\nfailed\\n{"b".repeat(60)}\""
  large = "\{\"n\":1,\"pad\":\"{"p".repeat(846)}\",{log}}"
  row = "\{\"n\":3,\"pad\":\"{"p".repeat(845)}\",{log}}"
  expect row.size == 1000 and large.size == 1001

  spaced = row.replace(",", each(",", " , "))
  input = "\{\"jobs\":[{large},\"{"q".repeat(300)}\",\"{"r".repeat(300)}\",{spaced}]}"
  expect shrunk(input, 1111, keep: ["failed"])
    == `{"jobs":[{"log":"[60 chars omitted]\nfailed\n[60 chars omitted]","_omitted_fields":2},`
      + "\"[2 elements omitted]\",{row}]}"
}

test "a match in a protected field makes its row wanted" {
  pad = `"pad":"pppppppppppppppppppp"`
  batch = rows(99, [(50, pad + `, "error": {"codes": ["X"]}`), (60, pad + `, "error": {"X": 1}`)])
  smallest = `["[50 elements omitted]",{"sku":50,`
    + pad
    + `,"error":{"codes":["X"]}},`
    + `"[9 elements omitted]",{"error":{"X":1},"_omitted_fields":2},"[38 elements omitted]"]`
  expect shrunk(batch, smallest.size, protect: "error", keep: ["X"]) == smallest
}

test "each field of a row keeps its rank, even if the row is many times the limit" {
  (id, pad) = ("\"id\": \"{"i".repeat(20)}\"", "\"pad\": [{"1,".repeat(400)}1]")
  batch = rows(3, [(0, id), (1, "{id}, {pad}, \"status\": \"X\""), (2, id)])
  smallest = `["[1 element omitted]",{"id":"iiiiiiiiiiiiiiiiiiii","_omitted_fields":3},`
    + `"[1 element omitted]"]`
  expect shrunk(batch, smallest.size, rank: "id", keep: ["X"]) == smallest
}
