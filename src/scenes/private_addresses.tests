// Addresses that have, or could be taken for, someone's name or phone number. A report is from Ann
// Lee at 867-5309, unless it says otherwise.
import server/scenarios
import ./helpers { Report, restart, send, with_server }

with scenarios

fn Report.is_private(self) -> Bool { @send().starts_with("ERR private") }

// ## Phone numbers

test "an ordinary house number is accepted, and printed as it was written" {
  address = each(
    "104-20 68 Dr",
    "104-20 108 St",
    "10220 104 Ave",
    "1200 108 St",
    "1201-1215 Main St",
    "12 Oak St Apt 301 10003",
    "12 Oak St, NY 10003-1234",
    "204, 1200 Oak St",
  )
  with_server(() => {
    expect Report { address }.send() == "OK complaint 1 opened incident 1"
    expect send("staff", "show 1").contains("music at {address} (40.730000,-73.980000)\n")
  })
}

test "a phone number that's written in the usual way is refused, as is the caller's own" {
  with_server(() => {
    expect Report { address: "204-1200 Oak St" }.is_private()
    for number in [
      "555-0101", "5550101", "1 555 0101", "212-555-0101", "06 12 34 56 78", "8675 309",
    ] {
      expect Report { address: "12 Oak St, call {number}" }.is_private()
    }
  })
}

test "a phone number is refused if its dash is the one that a Japanese keyboard gives" {
  with_server(() => {
    for number in ["03ー1234ー5678", "555ー0102", "555ｰ0102"] {
      expect Report { address: "12 Oak St tel {number}" }.is_private()
    }

    for address in ["104ー20 68 Dr", "12 Oak St, コーポ 2"] {
      Report { address }.file()
      expect send("staff", "show 1").contains("music at {address} (")
    }

    expect send("staff", "correct 1 address 12 Oak St tel 555ー0102").starts_with("ERR private")
  })
}

test "a number in an address gets the same refusal before and after its owner has complained" {
  with_server(() => {
    bo = Report { name: "Bo Diaz", phone: "555-0102", address: "12 Oak St, call 212-555-0101" }
    refusal = bo.send()
    expect refusal.starts_with("ERR private")

    expect Report { phone: "555-0101" }.send() == "OK complaint 1 opened incident 1"
    expect bo.send() == refusal
  })
}

// ## The caller's name

test "a highway, a parkway or a circle may share a word with the caller, and an aside may not" {
  with_server(() => {
    for address in ["12 Lee Hwy", "12 Lee Parkway", "12 Lee Cir"] { Report { address }.file() }

    for address in ["12 Ann Lee Hwy", "12 Oak St, Lee's alley", "12 Oak Hwy, above Mrs Lee"] {
      expect Report { address }.is_private()
    }
  })
}

test "a caller's name in the possessive is refused, even where a street's name would be" {
  with_server(() => {
    for (name, address) in [
      ("Ann Lee", "12 Broadway #3 Lee's place"),
      ("Ann Lee", "12 Broadway 2B Lee‘s place"),
      ("Ann Lee", "12 Broadway bldg 2 Ann's place"),
      ("Ann Lee", "12 Broadway Lee's place"),
      ("Ann Jones", "12 Broadway #3 Jones' place"),
      ("Ann Mark", "8 St Mark's Pl"),
    ] {
      expect Report { name, address }.is_private()
    }

    for address in ["12 Lee Pl", "#3, 12 Lee Hwy", "8 St Mark's Pl"] { Report { address }.file() }
  })
}

test "a caller's surname is refused however short it is, but an initial isn't" {
  with_server(() => {
    for (name, address) in [
      ("王 小明", "12 Oak St, above 王"),
      ("王 小明", "12 王府井大街"),
      ("林 太郎", "12 Oak St, 林さん宅"),
      ("김 민수", "12 Oak St, 김 씨 집"),
      ("रवि झा", "12 Oak St, झा जी का घर"),
    ] {
      expect Report { name, address }.is_private()
    }

    for (name, address) in [
      ("王 小明", "12 Oak St, above 李"),
      ("J Smith", "12 Oak St Apt J"),
      ("Ж Петров", "12 Oak St Apt Ж"),
    ] {
      Report { name, address }.file()
    }
  })
}

// ## The limits that README.md gives

fn is_refused(name: Str, address: Str) -> Bool {
  var is_private = false
  with_server(() => {
    reply = Report { name, address }.send()
    is_private = reply.starts_with("ERR private")
    expect is_private or reply == "OK complaint 1 opened incident 1"
  })

  is_private
}

// In each group, the first report is an honest one that's refused, or a name that gets through.
test is_refused {
  "Carol Ross", "12 Cross St"                 => true
  "Carol Ross", "12 Ross St"                  => false
  "", "12 Cross St"                           => false

  "Ann Lane", "12 Oak Park Lane"              => true
  "Ann Lane", "12 Oak Hill Lane"              => false

  "Ann De Kalb", "12 DeKalb Ave"              => true
  "Ann De Kalb", "12 De Kalb Ave"             => false

  "Del Smith", "12 Oak St, per Del"           => false
  "Del Smith", "12 Oak St, per Del Smith"     => true

  "Ann Lee", "12 Oak St, MrsLee"              => false
  "Ann Lee", "12 Oak St, annl@x.com"          => false
  "Ann Jones", "12 Oak St, above the Joneses" => false
  "Ann Lee", "12 Oak St, Mrs Lee"             => true
}

test "a number gets through if it's someone else's and oddly grouped, or isn't in digits" {
  with_server(() => {
    for number in ["5550 101", "555, 0101", "555-01-02", "2012 3456", "⑧⑥⑦-⑤③⓪⑨"] {
      Report { address: "12 Oak St, call {number}" }.file()
    }
  })
}

// ## Corrections

test "a corrected address gets the same answer whether or not it has its caller's details" {
  with_server(() => {
    Report { phone: each("867-5309", "555-0101") }.file()
    expect send("staff", "correct 1 address 12 Oak St, call 867-5309").starts_with("ERR private")
    address = each("8675 309 Oak St", "８６７５ ３０９ Oak St", "12 Oak St, above Ann Lee")
    expect send("staff", "correct 1 address {address}").ends_with("in incident 1")
    restart()
    expect send("staff", "correct 1 kind party").contains("music at {address} (")
  })
}
