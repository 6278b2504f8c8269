import ./fixtures { files_of, soa, zone_of }

fn load_text(text: Str) -> Zone { zone_of("z", "example.com", text) }

fn describe(line: Line) -> Text {
  value = match line.record.content {
    :address(address) => "{address}"
    :pointer(name) | :alias(name) => "{name}"
    :authority(_) => "SOA"
    :other(type_name, _) => type_name
  }

  "{line.record.owner} {line.record.ttl} {value}"
}

// Describes the records that `text` has when it follows an SOA record.
fn meaning(text: Str) -> List<Text> { load_text("{soa}{text}").lines[1..].map(describe) }

fn reason(text: Str) -> Text {
  _ = load_text(text) catch e { return e.reasons.join("\n") }
  "accepted"
}

test "an indented line inherits the owner, across comments and changes of origin" {
  expect meaning("www A 192.0.2.1\n; c\n\n$ORIGIN lab\n\tAAAA 2001:DB8::0:1\npc CNAME @") == [
    "www.example.com. 60 192.0.2.1",
    "www.example.com. 60 2001:db8::1",
    "pc.lab.example.com. 60 lab.example.com.",
  ]
}

test "quotes around a name aren't part of it, but escaped ones are" {
  expect meaning(`"@" CNAME "\"a\""`) == [`example.com. 60 \034a\034.example.com.`]
  expect meaning(`$GENERATE 1-1 "h$" CNAME "a$\""`) == [`h1.example.com. 60 a1\034.example.com.`]
  expect reason("{soa}\"\" NS a") == `z:2: "" has an empty label`
}

test "an owner may look like a type, a class or a TTL" {
  expect meaning("a in a 192.0.2.1\nin 5 IN MX 1 a\n10 IN 1m PTR a.\n 10 PTR b") == [
    "a.example.com. 60 192.0.2.1",
    "in.example.com. 5 MX",
    "10.example.com. 60 a.",
    "10.example.com. 10 b.example.com.",
  ]
}

test "a TTL comes from $TTL, or else from the last line that had one, or else from the SOA" {
  expect load_text("{soa}a 5 NS x\nb NS x\n$TTL 9\nc 6 NS x\nd NS x").lines.map(l => l.record.ttl)
    == [60, 5, 5, 6, 9]
  expect load_text("@ SOA a b 1 2 3 4 1h\na 5 NS x\nb NS x").lines.map(l => l.record.ttl)
    == [3600, 5, 3600]
}

test "an SOA record with a full name gives the origin" {
  files = files_of([("z", "a.org. 1 SOA a b 7 1 2 3 4\nb NS c")])
  zone = load(files, "z", stated_name(files, "z", Search {}))
  expect "{zone.apex} {zone.serial} {zone.lines[1].record.owner}" == "a.org. 7 b.a.org."
}

test "a $GENERATE line stands for records, and leaves the owner alone" {
  expect meaning("a NS b\n$GENERATE 1-3/2 h$ 5 A 10.0.0.$\n$GENERATE 1-1 $ MX \"1 m$\"\n TXT x")
    == [
      "a.example.com. 60 NS",
      "h1.example.com. 5 10.0.0.1",
      "h3.example.com. 5 10.0.0.3",
      "1.example.com. 5 MX",
      "a.example.com. 5 TXT",
    ]
  expect reason("{soa}$GENERATE 255-256 h$ A 10.0.0.$")
    == "z:2: 10.0.0.256 isn't an address for an A record"
}

test "a $GENERATE line can't stand for more than a million records, counting by its step" {
  // The template's mistake would be met at the first record, if the range got that far.
  line = "{soa}$GENERATE RANGE h$ A x"
  too_long = each("1-2540000000", "0-1000000", "0-4294967295", "5-2000005/2")
  expect reason(line.replace("RANGE", too_long))
    == "z:2: the range stands for more than 1,000,000 records"
  longest = each("1-1000000", "4293967296-4294967295", "5-2000004/2")
  expect reason(line.replace("RANGE", longest)) == "z:2: x isn't an address for an A record"
  expect meaning("$GENERATE 0-2000000/500000 h$ CNAME www").size == 5
}

test "a mistake is refused with its place" {
  expect reason("{soa} www IN A 192.0.2.1") == "z:2: www isn't a record type"
  expect reason("{soa}a A ::1") == "z:2: ::1 isn't an address for an A record"
  expect reason("{soa}a PTR") == "z:2: the PTR record has the wrong number of fields"
  expect reason("{soa}a IN") == "z:2: the record has no type"
  expect reason("{soa}a..b NS c") == "z:2: a..b has an empty label"
  expect reason("{soa}$TTL soon") == "z:2: soon isn't a TTL"
  expect reason("{soa}$DATE 1") == "z:2: this $DATE line isn't understood"
  expect reason("{soa}{soa}") == "z:2: this is the zone's second SOA record"
  expect reason("@ SOA a b 4294967296 1 2 3 4") == "z:1: the serial isn't from 0 to 4294967295"
  expect reason(" 1 NS a") == "z:1: there's no owner above this line to inherit"
  expect reason("@ NS a") == "z:1: there's no TTL above this line to inherit"
  expect reason("@ 1 NS a") == "z: there's no SOA record"
}
