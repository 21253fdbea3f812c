// The fixed texts that teach the game.
import unicode
import ./command { Verb }

pub const welcome = """
  LEND ME YOUR ARM
  The people of this coast have no mouths. They speak by swapping limbs.
  Type "join VILLAGE NAME", with any two names you like, or "help".
  """

pub fn commands() -> Text {
  rows: List<List<Text>> = Verb.all.map(verb => [verb.form, verb.purpose])
  unicode.format_table(rows, []).trim_end()
}
