// Who is at the fire. With no names there's just one player, who is `none` here.
import unicode
import ./hours { Hour }

// Friends take an hour each, in turn.
pub fn whose_turn(hour: Hour, names: [Text]) -> Text? {
  if names.is_empty() { none } else { names[Int(hour) % names.size] }
}

// Whose a bet is, given any name that came before it.
pub fn bettor(named: Text?, hour: Hour, names: [Text]) -> Text? {
  name = try (named else whose_turn(hour, names))
  first_spelling(name, names)
}

// Everyone who can bet, once each, in the order of turns.
pub fn bettors(names: [Text]) -> List<Text> {
  Set.of(names.map(name => first_spelling(name, names))).keys()
}

// For betting, a name that's given twice, in any case, is one friend.
fn first_spelling(name: Str, names: [Text]) -> Text {
  names.first_where(other => unicode.name_key(other) == unicode.name_key(name))
    else panic("it's one of the names")
}

test bettor {
  none, :ten, []                           => none
  none, :midnight, ["Ann", "Bo"]           => "Ann"
  "Bo", :midnight, ["Ann", "Bo"]           => "Bo"
  none, :midnight, ["Ann", "Bo", " ANN "]  => "Ann"
  "ZOË", :ten, ["Bo", "Zoë", "ZOË", "Zoe"] => "Zoë"
  "Zoe", :ten, ["Bo", "Zoë", "ZOË", "Zoe"] => "Zoe"
}

expect bettors(["Cy", "Ann", "Bo", "ann", "Cy"]) == ["Cy", "Ann", "Bo"]
