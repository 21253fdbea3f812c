expect parse("  ") == :blank
expect parse(" JOIN  Mossy\tAnn ") == :join("mossy", "ann")
expect parse("Chat  Hello, You") == :play(:chat("Hello, You"))
expect parse("wear 6") == :play(:wear(6))
expect parse("wear 7") fails :usage("wear NUMBER")
expect parse("move Tail left") == :play(:move(:tail, :left))
expect parse("move tail nose") fails :bad_socket
expect parse("move tail tail") fails :repeated_socket
expect parse("ask Mott tail left") == :play(:ask(:mott, [:tail, :left]))
expect parse("ask mott") fails :usage("ask LOCAL SOCKET...")
expect parse("ask bob tail") fails :no_such_local
expect parse("ask mott tail left tail") fails :repeated_socket
expect parse("offer Bob back") == :play(:offer("bob", [:back]))

expect parse("Chorus Mott  Ann back,bob left crown")
  == :play(:chorus(:mott, Parts { givers: ["bob", "bob", none, none, "ann", none] }))

expect parse("chorus mott left back , back left")
  == :play(:chorus(:mott, Parts { givers: [none, "back", none, none, "left", none] }))

expect parse("chorus mott") fails :usage("chorus LOCAL NAME SOCKET..., NAME SOCKET...")
expect parse("chorus mott ann back,") fails :usage(_)
expect parse("chorus mott ann back,, bob left") fails :usage(_)
expect parse("chorus ann back, bob left") fails :no_such_local
expect parse("chorus mott ann back bob left") fails :bad_socket
expect parse("chorus mott ann back back, bob left") fails :repeated_socket
expect parse("chorus mott ann back, <bob> left") fails :bad_name

expect parse(
  "chorus mott a crown, b left, c right, d chest, e back, f tail, g tail"
) fails :repeated_socket

expect parse("accept 12") == :play(:accept(12))
expect parse("accept 99999999999999999999") fails :usage("accept NUMBER")
expect parse("decline 12") == :play(:decline(12))
expect parse("decline it") fails :usage("decline NUMBER")
expect parse("dance") fails :not_a_command
expect parse("join mossy") fails :usage("join VILLAGE NAME")
expect parse("join mossy <ann>") fails :bad_name
expect parse("join mossy {"a".repeat(21)}") fails :bad_name
expect parse("chat one\rtwo") fails :unprintable
expect parse([0xff]) fails :unprintable

test "a word that stands alone is its own command, and a slip after it isn't obeyed" {
  (word, line) = each<(Str, Line)>(
    ("me", :play(:me)),
    ("look", :play(:look)),
    ("chores", :play(:chores)),
    ("withdraw", :play(:withdraw)),
    ("renew", :play(:renew)),
    ("offers", :play(:offers)),
    ("watch", :play(:watch)),
    ("notes", :play(:notes)),
    ("home", :play(:home)),
    ("quit", :quit),
  )
  expect parse(word) == line
  expect parse("{word} later") fails :usage(_)
}

test "a name has up to twenty letters, digits and hyphens, and nothing else" {
  expect parse("join mossy {"a".repeat(20)}") == :join("mossy", "a".repeat(20))
  for code in 33..127 {
    name = "{Char(u8(code))}"
    if "abcdefghijklmnopqrstuvwxyz0123456789-".contains(name.lower_ascii()) {
      expect parse("join mossy {name}") is :join(_, parsed) and parsed == name.lower_ascii()
    } else {
      expect parse("join mossy {name}") fails :bad_name
    }
  }
}

test "chat can't break a line, or steer another player's terminal" {
  control = each("\n", "\u{0}", "\u{8}", "\u{1b}", "\u{7f}", "\u{85}", "\u{9b}", "\u{202e}")
  expect parse("chat one{control}two") fails :unprintable
}

test "any line is understood or refused" (line: List<u8>) {
  _ = parse(line) catch _ { return }
}
