test "Ada, Max and Zed are the computers, in any capitals and any seat" {
  expect parse("ZED,bOb,max,aDa") == [
    Player { name: "Zed", temperament: :jumpy },
    Player { name: "bOb" },
    Player { name: "Max", temperament: :brash },
    Player { name: "Ada", temperament: :careful },
  ]
}

test "any other name is a person, even if it's nearly a computer's or nearly taken" {
  names = each("Al,Alf,Margaret,Jennifer", "Adam,Maxine,Ze,Young", "A,Z,Aa,Yo")
  expect parse(names)[..] == names.split(',').map(name => Player { name })
}

test "anything but four good names is refused" {
  cases: List<(Text, Refusal)> = [
    ("", :not_four),
    ("Ann,Bob,Max", :not_four),
    ("Ann,Bob,Ada,Max,Zed", :not_four),
    ("Ann,Bob,Max,Zed,", :not_four),
    ("Ann,,Max,Zed", :empty),
    ("Ann,Bob,Max,", :empty),
    ("Ann,B0b,Max,Zed", :not_letters),
    ("Ann, Bob,Max,Zed", :not_letters),
    ("Ann,Bob,Zoë,Zed", :not_letters),
    ("Alexandra,Bob,Max,Zed", :too_long),
    ("you,Bob,Max,Zed", :you),
    ("You,Ada,Max,Zed", :you),
    ("Ann,Max,Max,Zed", :alike),
    ("Ann,anna,Max,Zed", :alike),
    ("Al,Bob,Max,AL", :alike),
    ("Adam,Bob,Ada,Zed", :alike),
  ]
  for (names, refusal) in cases { expect refusal_of(names) == refusal }
}

fn refusal_of(names: Str) -> Refusal? {
  _ = parse(names) catch refusal { return refusal }
  none
}

test "no text seats an unprintable name, or one that's too long to draw" (name: Text) {
  seated = parse("{name},Ada,Max,Zed") catch _ { return }
  expect seated[0].name == name and 1 <= name.size <= 8 and not seated[0].is_you()
  expect name.chars.all(char => char is 'a'..='z' | 'A'..='Z')
}
