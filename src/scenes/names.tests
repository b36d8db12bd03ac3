// Which names are allowed, and which are of the same parcel.
import server/scenarios
import ../characters { characters_with }
import ../main { with_server }
import ./firm { hire_firm, is_refused, listed, named, rename, replacing, seal }

test "a name has at most 200 bytes" with scenarios {
  with_server(() => {
    firm = hire_firm()
    expect firm.crew.post("/surveys", named("\u{e9}".repeat(100))).status() == 201
    expect firm.crew.post("/surveys", named("\u{e9}".repeat(101))).status() == 400
  })
}

test "a name with more punctuation is another parcel's" with scenarios {
  with_server(() => {
    firm = hire_firm()
    expect seal(firm.surveyor, firm.checked(named("Tract 7"))).status() == 200
    for name in ["Tract #7", "Tract 7."] {
      expect firm.crew.post("/surveys", named(name)).status() == 201
    }
  })
}

test "a character that can't be seen doesn't make a second parcel of the same name" with scenarios {
  with_server(() => {
    firm = hire_firm()
    first = seal(firm.surveyor, firm.checked())
    for name in ["Lot\u{200b} 7", "\u{feff}Lot 7", "Lo\u{ad}t 7", "Lot 7\u{fe0f}", "\u{2060}"] {
      expect firm.crew.post("/surveys", named(name)).status() == 400
      expect is_refused(firm.crew.post("/surveys", replacing(first, name)), 409, "bad_citation")
    }
  })
}

test "a curled apostrophe doesn't make a second parcel of the same name" with scenarios {
  with_server(() => {
    firm = hire_firm()
    rival = firm.checked(named("O’Neil Tract"))
    first = seal(firm.surveyor, firm.checked(named("O'Neil Tract")))
    expect is_refused(seal(firm.surveyor, rival), 409, "must_cite")
    expect firm.crew.get("/surveys?parcel=O%E2%80%99Neil+Tract").int_at("surveys.size") == 2
    expect seal(firm.surveyor, firm.checked(replacing(first, "O'Neil Tract"))).status() == 200
  })
}

test "no style of dash or quotation mark avoids citing a sealed survey" with scenarios {
  with_server(() => {
    firm = hire_firm()
    for name in ["Lot 7-A", "Lot 7'A", `Lot 7"A`] {
      expect seal(firm.surveyor, firm.checked(named(name))).status() == 200
    }

    for mark in characters_with("Dash") + characters_with("Quotation_Mark") + "`´ʼʻ′".char_list() {
      expect is_refused(firm.crew.post("/surveys", named("Lot 7{mark}A")), 409, "must_cite")
    }

    for other in ["Lot 7A", "Lot 7 A", "Lot 7.A", "Lot 7–B"] {
      expect firm.crew.post("/surveys", named(other)).status() == 201
    }
  })
}

test "feet and inches make different names, but a style of quote or of i doesn't" with scenarios {
  with_server(() => {
    firm = hire_firm()
    rival = firm.checked(named("YILDIZ FARM"))
    sealed = [
      `6" Main Easement`,
      "Yıldız Farm",
      "Parcel 'B'",
      "6' Drain Easement",
      "Parcel A'",
    ].map(name => seal(firm.surveyor, firm.checked(named(name))))

    other = firm.measured()
    for name in ["6\u{2033} Main Easement", "YILDIZ FARM", `Parcel "B"`] {
      expect is_refused(firm.crew.post("/surveys", named(name)), 409, "must_cite")
      expect is_refused(rename(firm.crew, other, name), 409, "must_cite")
    }

    expect is_refused(seal(firm.surveyor, rival), 409, "must_cite")
    expect listed(firm.crew, "/surveys?parcel=YILDIZ+FARM", "parcel")
      == ["YILDIZ FARM", "Yıldız Farm"]

    respelled = firm.crew.post("/surveys", replacing(sealed[1], "YILDIZ FARM"))
    expect is_refused(respelled, 409, "bad_citation")
    expect seal(firm.surveyor, firm.checked(replacing(sealed[1], "Yıldız Farm"))).status() == 200

    for name in [`6" Drain Easement`, `Parcel A"`] {
      expect seal(firm.surveyor, firm.checked(named(name))).text_at("stage") == "sealed"
    }
  })
}
