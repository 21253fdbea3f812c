const refusals: List<Refusal> = [
  :not_a_command,
  :usage("wear NUMBER"),
  :bad_name,
  :unprintable,
  :not_joined,
  :already_joined,
  :name_taken,
  :village_full,
  :server_full,
  :bad_socket,
  :repeated_socket,
  :no_such_local,
  :no_such_visitor,
  :repeated_voice,
  :silent_voice("bob"),
  :too_few_voices,
  :not_a_voice,
  :absent_voice("bob"),
  :too_late_for_chorus,
  :no_such_offer,
  :not_the_maker([1, 2]),
  :nothing_to_renew,
  :too_many_renewals(100),
  :already_accepted,
  :stale_offer,
  :no_body,
  :has_body,
  :body_taken,
  :unable(:swim),
  :unable(:see),
]

test "each refusal is explained on one line, in words of its own" {
  var seen = Set<Text>()
  for refusal in refusals {
    expect refusal.explain().lines().size == 1
    expect seen.add(refusal.explain())
  }
}

expect Refusal.unable(:swim).explain() == "You can't swim: that takes two fins."
expect Refusal.has_body.explain() == "You have a body already."
