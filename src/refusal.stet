// Why a command wasn't carried out. A command that's refused changes nothing.
import ./limbs { Ability }
import ./names { Name }

pub type Refusal =
  | not_a_command
  | usage(Text)
  | bad_name
  | unprintable
  | not_joined
  | already_joined
  | name_taken
  | village_full
  | server_full
  | bad_socket
  | repeated_socket
  | no_such_local
  | no_such_visitor
  | repeated_voice
  | silent_voice(Name)
  | too_few_voices
  | not_a_voice
  | absent_voice(Name)
  | too_late_for_chorus
  | no_such_offer
  | not_the_maker(List<Int>)  // with the numbers of the offers that were put to the guest
  | nothing_to_renew
  | too_many_renewals(limit: Int)
  | already_accepted
  | stale_offer
  | no_body
  | has_body
  | body_taken
  | unable(Ability)

pub fn Refusal.explain(self) -> Text {
  match self {
    :not_a_command => "That isn't a command. Try: help"
    :usage(form) => "Write it like this: {form}"
    :bad_name => "A name is 1 to 20 letters, digits and hyphens."
    :unprintable => "That line has characters that can't be shown."
    :not_joined => "Join a village first: join VILLAGE NAME"
    :already_joined => "You've joined a village already. To visit another, connect again."
    :name_taken => "Somebody here has that name already."
    :village_full => "The visitors' boat is full. Try another village."
    :server_full => "There's no room for more just now. Try again later."
    :bad_socket => "The sockets are crown, left, right, chest, back and tail."
    :repeated_socket => "Name each socket only once."
    :no_such_local => "The locals are oolo, mott, brill, zeb and ixie."
    :no_such_visitor => "No other visitor in the village has that name. For a local, use: ask"
    :repeated_voice => "Name each voice only once."
    :silent_voice(name) => "Every voice needs a socket, and {name} has none."
    :too_few_voices =>
      "A chorus takes two to six voices, with commas between. To speak alone, use: ask"
    :not_a_voice => "You have to be a voice in your own chorus."
    :absent_voice(name) => "Every voice must be wearing a body, and {name} isn't."
    :too_late_for_chorus => "A chorus uses two exchanges, and only one is left."
    :no_such_offer => "You have no such offer."
    :not_the_maker(numbers) => {
      choices = numbers.map(number => "decline {number}").join(" or ")
      "You have no offer of your own. To back out of another's, type: {choices}"
    }
    :nothing_to_renew => "You have no open offer of your own to renew."
    :too_many_renewals(limit) =>
      "An offer can be renewed only {limit} times. Make it again, with offer or chorus."
    :already_accepted => "You've accepted that already."
    :stale_offer => "Limbs have moved since that offer was made. Put them back to accept it, or its maker can type: renew"
    :no_body => "You have no body. Try: look"
    :has_body => "You have a body already."
    :body_taken => "That body isn't free."
    :unable(ability) => "You can't {ability.name}: that takes {ability.limbs}."
  }
}
