// Shows each value as its community, or as "?" and its text if it isn't one.
fn seen(pasted: Str) -> Text {
  read(pasted).map(value => value.community?.text() else "?{value.text}").join(" ")
}

test "each router's output gives the same communities" {
  expect seen(
    each(
      "Community: 64500:100 no-export\r\n  Large Community: 64500:1:2",  // Cisco, Arista and FRR
      "Community: 4227072100 no-export\nLarge Community: 64500:1:2",  // Cisco's older format
      "Communities: 64500:100 no-export large:64500:1:2",  // Junos
      "BGP.community: (64500,100) (65535,65281)\n\tBGP.large_community: (64500, 1, 2)",  // BIRD
      "Community: <64500:100>, no-export\nLarge-Community: <64500:1:2>",  // Huawei
      "Community      : 64500:100 no-export 64500:1:2",  // Nokia
      "Communities: 64500:100 NO_EXPORT\nLarge Communities: 64500:1:2",  // OpenBGPD
      ".communities=64500:100,no-export .large-communities=64500:1:2",  // MikroTik
      `{Communities: 64500:100, no-export} {LargeCommunity: [ 64500:1:2]}`,  // GoBGP
      `["64500:100","65535:65281","64500:1:2"]`,
      "(64500:100,\u{a0}noExport, 64500:1:2)",
    )
  ) == "64500:100 65535:65281 64500:1:2"
}

test "a value keeps the text that it was pasted with" {
  expect read("(64500, 1, 2) NO_EXPORT 1:2").map(value => value.text)
    == ["(64500, 1, 2)", "NO_EXPORT", "1:2"]
}

test "an extended community isn't taken for a standard one" {
  expect seen("Extended Community: RT:64500:1 target:64500:1") == "?RT:64500:1 ?target:64500:1"
  expect seen("Ext. Communities: rt 64500:1 (ro, 64500, 1) 1:2")
    == "?rt 64500:1 ?(ro, 64500, 1) 1:2"
}

test "what can't be read is kept in its place" {
  expect seen("1:1 65536:1 01:1 100 large:1:2 é (1,65536) 1:1 rt")
    == "1:1 ?65536:1 ?01:1 ?100 ?large:1:2 ?é ?(1,65536) 1:1 ?rt"

  expect seen("(1,2 (3,4)") == "?1 ?2 3:4" and seen(" ,\n") == ""
}

test "a list of communities is read whole" (communities: List<Community>) {
  pasted = communities.map(one => one.text()).join(each(" ", ",", "\n"))
  expect read(pasted) == communities.map(one => Value { text: one.text(), community: one })
}

fn digits_in(text: Str) -> List<u8> { text.bytes.filter(byte => byte.is_digit()) }

test "no digit of any text is dropped" (pieces: List<Text>) {
  pasted = pieces.join(each("", " ", "(", "1,2)"))
  expect digits_in(read(pasted).map(value => value.text).join("")) == digits_in(pasted)
}
