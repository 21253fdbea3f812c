// The fixed texts that teach the game.
import unicode
import ./command { Verb }
import ./tide

pub const welcome = """
  LEND ME YOUR ARM
  The people of this coast have no mouths. They speak by swapping limbs.
  Type "join VILLAGE NAME", with any two names you like, or "rules", or "help".
  """

pub fn commands() -> Text {
  rows: List<List<Text>> = Verb.all.map(verb => [verb.form, verb.purpose])
  unicode.format_table(rows, []).trim_end()
}

pub fn rules() -> Text {
  """
    HOW TO PLAY
    Get the village's chores done, and swim home with the pearls that they pay.
    SPEAKING  Name some sockets, and you and the listener swap the limbs in them.
      What you hand over is what you say. Each kind of limb is a word, and its
      socket is that word's role. Which is which, you must work out by watching.
        words: water, kelp, fire, stone, song, moon
        roles: deed, thing, tool, place, friend, time
    CHORES  Ask any local, in exactly the chore's words. It has to be able to do
      the deed with the limbs it has AFTER the swap. A sentence that lacks a deed
      or a thing is small talk, which is handy for getting limbs you want.
    CHORUSES  Two to six visitors can say one sentence together, each giving some
      of its limbs, as in: chorus mott ann back, bob left crown
      Nothing moves until every other voice accepts, with all the limbs as they
      were. Any of them may decline. A chore pays each voice a pearl a word.
      If limbs have moved since you made a chorus or an offer, renew it for free.
      Voices who have accepted only do so again if their terms have changed.
    GREAT CHORES  These are posted once two visitors wear bodies at once. Each has
      six words, pays two pearls a word, and takes a chorus of as many voices as
      the most who have worn bodies at once in this tide. A perfect tide (every
      chore done, and everyone home) brings one more next time, up to five. Any
      other brings one fewer, down to one. Playing alone changes nothing.
    LIMBS  It takes a stalk to see, a claw to move your own limbs between sockets,
      and TWO FINS to swim home. The locals are short of fins.
    THE TIDE  Everyone shares {tide.high_water} exchanges, and each watch, ask or accepted offer
      uses one, and a chorus two. When they're gone, whoever can't swim loses
      their pearls.
    Try: chores, watch a few times, notes, look, move, ask, and in the end, home.
    """
}
