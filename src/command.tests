expect parse("  ") == :blank
expect parse(" JOIN  Mossy\tAnn ") == :join("mossy", "ann")
expect parse("Chat  Hello, You") == :play(:chat("Hello, You"))
expect parse("wear 6") == :play(:wear(6))
expect parse("wear 7") fails :usage("wear NUMBER")
expect parse("move Tail left") == :play(:move(:tail, :left))
expect parse("move tail nose") fails :bad_socket
expect parse("move tail tail") fails :repeated_socket
expect parse("ask Mott tail left") == :play(:ask(:mott, [:tail, :left]))
expect parse("ask mott") fails :usage("ask LOCAL SOCKET...")
expect parse("ask bob tail") fails :no_such_local
expect parse("ask mott tail left tail") fails :repeated_socket
expect parse("offer Bob back") == :play(:offer("bob", [:back]))
expect parse("accept 12") == :play(:accept(12))
expect parse("accept 99999999999999999999") fails :usage("accept NUMBER")
expect parse("dance") fails :not_a_command
expect parse("join mossy") fails :usage("join VILLAGE NAME")
expect parse("join mossy <ann>") fails :bad_name
expect parse("join mossy {"a".repeat(21)}") fails :bad_name
expect parse("chat one\rtwo") fails :unprintable
expect parse([0xff]) fails :unprintable

test "any line is understood or refused" (line: List<u8>) {
  _ = parse(line) catch _ { return }
}
